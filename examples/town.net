# A pumped town with a water tower. Flows are in L/s, and heads in m.

#         NAME   LEVEL
reservoir Well   12
reservoir Tower  58

#         NAME    ELEVATION  DEMAND
junction  Works   10         0
junction  Mill    18         12
junction  Square  22         20
junction  School  30         8

#     NAME  FROM  TO     FLOW:HEAD ...
pump  Lift  Well  Works  0:64 30:59 60:46 80:30

#     NAME   FROM    TO      COEFFICIENT  EXPONENT
pipe  Main   Works   Mill    0.0012       1.852
pipe  High   Mill    Square  0.004        1.852
pipe  Back   School  Mill    0.009        1.852
pipe  Cross  Square  School  0.02         1.852
pipe  Riser  Tower   School  0.003        1.852

#      NAME    FROM   TO      STATE
valve  Bypass  Works  Square  closed

#         NAME   FACTOR
scenario  night  0.25
scenario  fire   1.5

#       SCENARIO  JUNCTION  DEMAND
demand  fire      School    70

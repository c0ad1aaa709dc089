import ./input

test "a section is deleted with every link that touches it, and the rest keeps its order" {
  remainder = Remainder.of(
    input.parse("""
      junction Farm 0 1
      junction Town 0 1
      junction Barn 0 1
      reservoir Tower 50
      valve Lane Town Farm closed
      pipe Riser Tower Town 1 2
      pipe Track Farm Barn 1 2
      valve Spare Town Tower closed
      """).network
  )
  expect remainder.network
    == input.parse("""
      junction Town 0 1
      reservoir Tower 50
      pipe Riser Tower Town 1 2
      valve Spare Town Tower closed
      """).network
  expect List.filled_by(4, node => remainder.find_node(node)) == [none, some(0), none, some(1)]
  expect List.filled_by(4, link => remainder.find_link(link)) == [none, some(0), none, some(1)]
}

test "a network with nothing cut off remains whole" {
  network = input.parse("reservoir R 50\njunction A 0 1\npipe P R A 1 2").network
  remainder = Remainder.of(network)
  expect remainder.network == network and remainder.sections.is_empty()
  expect remainder.find_node(1) == 1 and remainder.find_link(0) == 0
}

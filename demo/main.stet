// A standby server upgrades its heap while it goes on serving, and changes its mind on the way.

import heapshift { Address, Heap }

data Session { address: Address, name: Text }

type Server { heap: Heap, sessions: List<Session> = [], opened: Size = 0 }

fn Server.open_session(edit self) {
  name = "session {@opened}"
  address = @heap.allocate(name.size)
  @heap.bytes(address).copy_from(name)
  @sessions.push(Session { address, name })
  @opened += 1
}

fn Server.close_session(edit self, index: Size) { @heap.free(@sessions.remove(index).address) }

// One turn of the server's loop: it serves its callers, and then converts at most 4 blocks.
fn Server.take_turn(edit self) {
  @close_session(@opened * 7 % @sessions.size)
  @open_session()
  @heap.step(4)
  print_heap(@heap)
}

fn print_heap(heap: Heap) {
  var line = "  "
  for block in heap.blocks() {
    if block.address == heap.frontier and heap.is_converting() {
      line.add(if heap.target == :binned { ">" } else { "<" })
    }

    line.add(if block.is_free { "." } else if block.layout == :binned { "B" } else { "c" })
  }

  Console.print(line)
}

fn main() {
  // The system only provides the pages that are touched, so this needs little real memory.
  var server = Server { heap: Heap.new(1 << 30, :chain) }
  for _ in 0..24 { server.open_session() }
  snapshot = server.heap.allocate(600 << 20)
  for index in [20, 13, 9, 3] { server.close_session(index) }

  Console.print("c is a chain block, B a binned one, . a free one, and > or < the frontier.")
  print_heap(server.heap)

  for misfit in server.heap.misfits(:binned) { Console.print("Warning: {misfit}") }
  server.heap.convert_to(:binned) catch misfit {
    Console.print("Refused, because of the block at {misfit.address}.")
  }

  Console.print("The snapshot is freed, and the upgrade starts.")
  server.heap.free(snapshot)
  server.heap.convert_to(:binned)
  for _ in 0..4 { server.take_turn() }

  Console.print("The operator turns back.")
  server.heap.convert_to(:chain)
  for _ in 0..2 { server.take_turn() }

  Console.print("And goes ahead after all.")
  server.heap.convert_to(:binned)
  while server.heap.is_converting() { server.take_turn() }

  var intact = 0
  for session in server.sessions {
    if server.heap.bytes(session.address) == session.name.bytes { intact += 1 }
  }

  Console.print("{intact} of {server.sessions.size} sessions are intact.")
}

// Builds the networks for the tests of cuts, sweeps and waves.

// An edge, with its room in each direction.
pub data Pipe { from: Size, to: Size, forward: Int, backward: Int }

pub fn one_way(from: Size, to: Size, room: Int) -> Pipe {
  Pipe { from, to, forward: room, backward: 0 }
}

pub fn two_way(from: Size, to: Size, room: Int) -> Pipe {
  Pipe { from, to, forward: room, backward: room }
}

pub fn network_of(excess: [Int], pipes: [Pipe]) -> Network { network_with<Narrow>(excess, pipes) }

pub fn network_with<Id: Stored>(excess: [Int], pipes: [Pipe]) -> Network<Id> {
  var network = Network<Id>.new(excess.size, pipes.map(pipe => (pipe.from, pipe.to)))
  for node, amount in excess { network.set_excess(node, amount) }
  for edge, pipe in pipes { network.set_room(edge, pipe.forward, pipe.backward) }
  network
}

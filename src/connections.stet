// Reads the graph of the flow off its separatrices.

import ./lines { Line }

// The flow goes from one stop to another along a separatrix. Each is a position in the skeleton's
// list. Two stops may be joined more than once, and a saddle may be joined to itself.
pub data Connection { from: Int, to: Int, separatrix: Int }

pub spec fn matches_its_curve(separatrices: [Line], connection: Connection) -> Bool {
  0 <= connection.separatrix < separatrices.size
    and separatrices[connection.separatrix].upstream == :stop(connection.from)
    and separatrices[connection.separatrix].downstream == :stop(connection.to)
}

pub fn among(separatrices: [Line]) -> List<Connection> {
  claim every connection in result { matches_its_curve(separatrices, connection) }
  claim every at, line in separatrices {
    if line.upstream is :stop(_) and line.downstream is :stop(_) {
      result.any(connection => connection.separatrix == at)
    }
  }

  var connections = List<Connection>()
  for separatrix, line in separatrices {
    if line.upstream is :stop(from) and line.downstream is :stop(to) {
      connections.push(Connection { from, to, separatrix })
    }
  }

  connections
}

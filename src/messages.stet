// Everything that's sent over the network. Any message may be lost, repeated or delivered late.
import ./policy { Load, NodeId }
import ./shard { Row }

pub type Address = node(NodeId) | importer

pub data Envelope { from: Address, to: Address, message: Message }

// A node's account of itself. A higher version is newer. A recruit between two ranges has no load.
pub data Report { node: NodeId, version: Size, load: Load? }

pub type Message =
  | store(Row)    // Asks a node to store a row.
  | stored(Text)  // The row with this name is on the node's disk.
  | news(Report)
  | hello  // The sender has restarted, and wants the receiver's news.

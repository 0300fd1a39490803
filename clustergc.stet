// A tracing collector for objects that are spread over the nodes of a cluster.
//
//     var cluster = Cluster<Text>.new(2)
//     patch = cluster.node(0).create("patch")
//     cluster.node(0).send(1, [patch])
//     cluster.node(0).release(patch)
//     report = cluster.collect()      // This frees nothing, since the mail still refers to it.
//
// An object lives for as long as it can be reached from a handle, or from mail in transit. A
// Cluster runs its nodes on a simulated network. To use a network of your own, drive each Node.
// Given a Codec, a node can also move its objects to another.

pub module

import ./core/address
import ./core/arena
import ./core/cluster
import ./core/handles
import ./core/node
import ./core/report

pub type Cluster<T: Owned> = cluster.Cluster<T>
pub type Options = cluster.Options
pub type NodeCount = address.NodeCount
pub type BatchSize = node.BatchSize
pub type Report = report.Report

pub type Node<T: Owned> = node.Node<T>
pub type Handle = handles.Handle
pub type Address = address.Address
pub type Codec<T: Owned> = node.Codec<T>
pub type Mail = node.Mail
pub type Packet = node.Packet
pub type Phase = node.Phase

pub type Full = arena.Full
pub type BadPacket = node.BadPacket

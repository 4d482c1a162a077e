// Records which sleepers are watching what.
//
// Each watch is one node in a shared pool, and is linked twice: into the list of the thing that's
// watched, and into its sleeper's chain. So a change finds its sleepers without a search, a sleeper
// that wakes takes back its other watches without one, and a steady game allocates nothing.

// Node 0 stands for "no node". Its links are written and never read, so unlinking needs no branch.
const nil: u32 = 0

type Node {
  // The node's neighbors in its list, or nil for both once that list has fired.
  previous: u32 = nil,
  next: u32 = nil,
  // The sleeper's next watch, or the next free node.
  sibling: u32 = nil,
  sleeper: u32 = 0,
}

// The watches on one thing. Its head is a node that lasts only as long as it has any.
pub type WatchList { head: u32 = nil }

// What a list's owner finds it by. A head has no sibling or sleeper, and keeps this in their place.
pub type ListName = u64

fn head_named(name: ListName) -> Node { Node { sibling: u32(name >> 32), sleeper: u32.wrap(name) } }

fn name_of(head: Node) -> ListName { (u64(head.sibling) << 32) | head.sleeper }

// The watches of one sleeper.
pub type Chain { first: u32 = nil }

pub type Watches { nodes: List<Node>, first_free: u32 = nil }

pub fn WatchList.new() -> WatchList { WatchList {} }

pub fn Chain.new() -> Chain { Chain {} }

pub fn Watches.new() -> Watches { Watches { nodes: [Node {}] } }

// The number of nodes in the pool, which is the most that were ever in use at once.
pub fn Watches.capacity(self) -> Size { @nodes.size }

pub inline fn Watches.add(
  edit self,
  edit list: WatchList,
  name: ListName,
  sleeper: u32,
  edit chain: Chain,
) {
  if list.head == nil { list.head = @allocate(head_named(name)) }
  next = @nodes[list.head].next

  // A sleeper adds its watches together, so if it read this twice, its watch is at the front.
  if next != nil and @nodes[next].sleeper == sleeper { return }

  added = @allocate(Node { previous: list.head, next, sibling: chain.first, sleeper })
  @nodes[list.head].next = added
  @nodes[next].previous = added
  chain.first = added
}

// Calls wake for each sleeper on the list, and empties it. Since a watch fires only once, writing
// to a variable many times in a frame walks its watchers only once.
pub inline fn Watches.fire(edit self, edit list: WatchList, wake: fn(u32)) {
  if list.head == nil { return }
  var at = @nodes[list.head].next
  while at != nil {
    // The node stays in its chain until its sleeper releases that.
    edit node = @nodes[at]
    wake(node.sleeper)
    at = node.next
    node.previous = nil
    node.next = nil
  }

  @free(list.head)
  list.head = nil
}

// Removes all of a sleeper's watches, whether or not they have fired. A list that this empties is
// freed, and `discard` has to get rid of its WatchList.
pub inline fn Watches.release(edit self, edit chain: Chain, discard: fn(ListName)) {
  while chain.first != nil {
    node = @nodes[chain.first]
    @nodes[node.previous].next = node.next
    @nodes[node.next].previous = node.previous
    @free(chain.first)
    chain.first = node.sibling

    // It was the only watch on its list if it was the last, and came straight after the head.
    if node.next == nil and node.previous != nil and @nodes[node.previous].previous == nil {
      discard(name_of(@nodes[node.previous]))
      @free(node.previous)
    }
  }
}

// Gives a sleeper's watches its new position.
pub fn Watches.renumber(edit self, chain: Chain, sleeper: u32) {
  var at = chain.first
  while at != nil {
    @nodes[at].sleeper = sleeper
    at = @nodes[at].sibling
  }
}

inline fn Watches.allocate(edit self, node: Node) -> u32 {
  if @first_free == nil {
    @nodes.push(node)
    return u32(@nodes.size - 1)
  }

  index = @first_free
  @first_free = @nodes[index].sibling
  @nodes[index] = node
  index
}

inline fn Watches.free(edit self, index: u32) {
  @nodes[index].sibling = @first_free
  @first_free = index
}

// A stack whose copies share their items, so that it takes no time to copy however tall it is.

pub type Stack<T: Copy + Owned> { pub readonly top: Frozen<Link<T>>? }
pub data Link<T: Copy + Owned> { item: T, below: Stack<T> }

pub fn Stack.new() -> Stack<T> { Stack { top: none } }

pub fn Stack.push(edit self, take item: T) { @top = Frozen.of(Link { item, below: self }) }

pub fn Stack.pop(edit self) -> T? {
  Link { item, below } = (try @top.take()).into_owned()
  self = below
  item
}

test "a copy keeps its items, the latest first, whatever happens to the original" {
  var stack = Stack<Int>.new()
  for item in [1, 2] { stack.push(item) }
  var copied = copy stack
  expect stack.pop() == 2
  stack.push(3)
  expect [copied.pop(), copied.pop(), copied.pop()] == [2, 1, none]
  expect [stack.pop(), stack.pop(), stack.pop()] == [3, 1, none]
}

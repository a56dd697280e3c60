// This is memory.stet in a program that uses tasks, which has another allocator.
import tasks
import ./memory

fn main() -> u8 {
  if tasks.map([1, 2], n => n + 1) != [2, 3] { panic("the tasks didn't run") }
  memory.run()
}

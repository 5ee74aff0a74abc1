// Prints the screen that each argument's keys lead to.
import /src/app { App }
import ./user { User }

fn main() {
  var user = User(App.new([], none), (80, 24))
  for keys in Env.args() { Console.print(user.press(keys)) }
}

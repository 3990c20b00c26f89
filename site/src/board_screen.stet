// The first screen, which has the delays that are still going on.
import ./layout { Desk }

view BoardScreen() at "/" in Desk {
  <title>"Live delays"</title>
  <h1>"Live delays"</h1>
}

// The public page.
import ./layout { Shell }

view CallScreen() at "/" in Shell { <h1>"Call for talks"</h1> }

// What a visitor sees.
import icons { Icon }
import ../../share/loads { Sum, Sums }
import ../../share/repair
import ./load_chart { LoadChart }
import ./sign_in { SignInForm }

// A trip on which the counter has missed a few people.
const example_stops: List<Text> = [
  "Harbor", "Market", "Museum", "Central", "Park", "Zoo", "Airport",
]

const example_counts: Sums =
  [(9, 0), (4, 6), (1, 11), (22, 2), (6, 9), (2, 8), (0, 7)].map(((ons, offs)) => Sum { ons, offs })

pub view Welcome() {
  <main class="welcome">
    <div class="stack">
      <Icon name={icons.tram_front} class="emblem"/>
      <h1>"Ons and Offs"</h1>
      <p>
        "Count who gets on and off at each stop. We'll draw the load, spot what can't be right, and propose the smallest repair. Your own figures are always kept."
      </p>
    </div>
    <SignInForm/>
    <div class="example">
      <LoadChart
        stops={example_stops}
        color={:blue}
        counts={example_counts}
        repair={repair.propose(example_counts)}
      />
    </div>
  </main>
}

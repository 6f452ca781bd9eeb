import ./day
import ./views/tree { OutlineTree }

view Page() {
  <main>
    <h1>{day.plan.title}</h1>
    <OutlineTree/>
  </main>
}

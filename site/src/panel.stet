// The controls beside the stage.
import ./lessons { Lesson }
import ./portrait { Portrait }
import ./workshop

pub view Panel() {
  <aside class="panel dark">
    <Portrait/>
    <Choices label="Show me">
      for lesson in Lesson.all {
        <button on.click={workshop.teach(lesson)}>{lesson.label}</button>
      }
    </Choices>
  </aside>
}

view Choices(label: Str, children: view()) {
  <div class="choices" role="group" aria-label={label}>
    <h2>{label}</h2>
    <div>children()</div>
  </div>
}

// One line that says what to do next.
import ./activity { Activity }
import ./flower { Times }
import ./workshop

pub view Hint() {
  live words = advice(workshop.outing.activity, workshop.times)
  live is_waiting = workshop.outing.activity.is_waiting()

  <div class="hint dark">
    <p role="status">{@words}</p>
    if @is_waiting {
      <button class="small" on.click={workshop.rub_out()}>"Rub it out"</button>
    }
  </div>
}

fn advice(activity: Activity, times: Times) -> Text {
  match activity {
    :teaching(lesson, _, _) => lesson.tip
    :dyeing(drawing) if drawing.stage == :waiting =>
      "It isn't a loop yet. Drag her on to the red ring, or choose 2 or more Times."
    :dyeing(drawing) if drawing.is_motion() and drawing.stage == :held =>
      "Draw one motion. There's no ring, so it ends when you let go."
    :dyeing(drawing) | :finishing(drawing, _) | :retrying(drawing) if drawing.is_motion() =>
      "She's riding your motion {drawing.sketch.times()} times."
    :dyeing(_) | :finishing(_, _) | :retrying(_) =>
      "Come back to the red ring, or cross her dots and let go."
    :strolling(_) | :celebrating(_, _) if times > 1 =>
      "Press, draw one motion and let go. She'll ride it {times} times."
    :strolling(_) | :celebrating(_, _) => "Press and draw a loop. A little wiggle goes a long way."
  }
}

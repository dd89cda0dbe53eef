// The controls beside the stage.
import icons { Icon }
import ./cloth { Ground, Repeat, Wish }
import ./download
import ./flower { most_times }
import ./laid
import ./lessons { Lesson }
import ./portrait { Portrait }
import ./shelf { Shelf }
import ./workshop

pub view Panel() {
  <aside class="panel dark">
    <Portrait/>
    <Counts/>
    <Choices label="Show me">
      for lesson in Lesson.all {
        <button on.click={workshop.teach(lesson)}>{lesson.label}</button>
      }
    </Choices>
    <Styles/>
    <Shelf/>
    <button disabled={laid.current is none} on.click={download.save_picture()}>
      <Icon name={icons.download}/>
      "Save as a picture"
    </button>
  </aside>
}

view Counts() {
  <div class="choices times" role="group" aria-label="Times">
    <h2>"Times"</h2>
    <div>
      for count in 1..=most_times {
        <button
          aria-pressed={workshop.times == count}
          disabled={workshop.is_pressed}
          on.click={workshop.choose(count)}
        >
          "{count}"
        </button>
      }
    </div>
  </div>
}

view Styles() {
  <Choices label="Ground">
    for ground in Ground.all {
      <button
        class="swatch"
        aria-label={ground.label}
        aria-pressed={workshop.ground == ground}
        style.--color={ground.color}
        style.--echo={ground.echo}
        disabled={laid.current is none}
        on.click={workshop.restyle(Wish { ground })}
      ></button>
    }
  </Choices>
  <Choices label="Repeat">
    for repeat in Repeat.all {
      <button
        aria-pressed={workshop.repeat == repeat}
        disabled={laid.current is none}
        on.click={workshop.restyle(Wish { repeat })}
      >
        {repeat.label}
      </button>
    }
  </Choices>
}

view Choices(label: Str, children: view()) {
  <div class="choices" role="group" aria-label={label}>
    <h2>{label}</h2>
    <div>children()</div>
  </div>
}

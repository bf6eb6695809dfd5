// The panel: the aim, the buttons, the verdict on the last stamp, and the count of everything.
import browser
import fields { Fields }
import icons { Icon }
import page
import extra/data_table
import widgets/floating
import widgets/shortcuts { Command }
import ./game { Loss, Order, Report }
import ./ledger { Tally }
import ./mix { Mix }
import ./session
import ./verdict { clean_percent, scoring_stamps }

pub const commands: List<Command<Order>> = [
  Command { id: :squeeze(-17.0), label: "Squeeze the left end", keys: "1" },
  Command { id: :squeeze(-8.0), label: "Squeeze left of the middle", keys: "2" },
  Command { id: :squeeze(0.0), label: "Squeeze the middle", keys: "3" },
  Command { id: :squeeze(8.0), label: "Squeeze right of the middle", keys: "4" },
  Command { id: :squeeze(17.0), label: "Squeeze the right end", keys: "5" },
  Command { id: :lift, label: "Lift it out and wring it", keys: "l" },
  Command { id: :dunk, label: "Dunk it and squeeze", keys: "d" },
  Command { id: :stir, label: "Stir the water", keys: "x" },
  Command { id: :drip(:rose), label: "Drip rose paint", keys: "7" },
  Command { id: :drip(:indigo), label: "Drip indigo paint", keys: "8" },
  Command { id: :drip(:teal), label: "Drip teal paint", keys: "9" },
  Command { id: :toggle_plug, label: "Pull the plug, or put it back", keys: "p" },
  Command { id: :refill, label: "Refill", keys: "r" },
  Command { id: :stamp, label: "Stamp", keys: "s" },
  Command { id: :new_sponge, label: "New sponge", keys: "n" },
  Command { id: :try_again, label: "Try again", keys: "t" },
  Command { id: :toggle_watching, label: "Watch", keys: "w" },
]

pub view Panel() {
  <aside>
    <hgroup>
      <h1>"Squeezing a Full Sponge"</h1>
      <p>
        <b>"Hold"</b>" on the sponge to squeeze it, and let go to let it drink. "
        <b>"Drag"</b>
        " to carry it. "
        "Rinse it down to {clean_percent}% of its paint in as few refills as you can, "
        "then stamp it on the paper. "
        "Two spots of dried paint are hidden in the sponge. The paper shows them, and "
        <b>"kneading"</b>" frees them: squeeze there again and again."
      </p>
    </hgroup>
    if session.gpu_state.was_found and session.report is some(report) {
      <Buttons report={report}/>
      <Progress report={report}/>
      <Count tally={report.tally}/>
    }
    if session.report?.question is some(loss) { <Question loss={loss}/> }
    <details>
      <summary>"Keys"</summary>
      <shortcuts.Sheet commands={commands}/>
    </details>
  </aside>
}

view Buttons(report: Report) {
  <div class="buttons">
    <button
      data-tip="Drain the basin, so that you can wring the sponge out before a refill"
      disabled={report.is_refilling}
      on.click={session.give(:toggle_plug)}
    >
      <Icon name={icons.arrow_down_to_line}/>
      if report.is_unplugged { "Plug" } else { "Unplug" }
    </button>
    <button
      data-tip="Drain the basin and fill it with clean water"
      disabled={report.is_refilling}
      on.click={session.give(:refill)}
    >
      <Icon name={icons.droplets}/>"Refill"
    </button>
    <button
      class="primary"
      data-tip="Press the sponge on the paper"
      on.click={session.give(:stamp)}
    >
      <Icon name={icons.stamp}/>"Stamp"
    </button>
    <div class="row">
      <button class="ghost" on.click={session.give(:new_sponge)}>
        <Icon name={icons.rotate_ccw}/>"New sponge"
      </button>
      <button
        class="ghost"
        data-tip="Put this sponge and the room back as they began"
        on.click={session.give(:try_again)}
      >
        <Icon name={icons.skip_back}/>"Try again"
      </button>
      <button
        class="ghost"
        aria-pressed={report.is_watching}
        on.click={session.give(:toggle_watching)}
      >
        <Icon name={icons.eye}/>"Watch"
      </button>
    </div>
  </div>
}

// It floats, so that the buttons stay where they are for the second press.
view Question(loss: Loss) {
  var anchor = find_anchor()

  task follow_scrolling {
    loop {
      _ = await Window.next_frame()
      @anchor = find_anchor()
    }
  }

  <floating.Panel id="asking" anchor={@anchor}>
    <p role="alert" class="question">{warning(loss)}</p>
  </floating.Panel>
}

// A floating box would follow the buttons out of the window, so it goes by them only while they
// show.
fn find_anchor() -> floating.Anchor {
  panel = page.rect("aside") else return :point(0.0, 0.0)
  if page.rect(".buttons") is some(buttons)
      and panel.y - buttons.height < buttons.y < panel.y + panel.height {
    return :element(".buttons")
  }

  :point(panel.x + 16.0, panel.y)
}

fn warning(loss: Loss) -> Str {
  match loss {
    :sponge => "You'd lose this sponge and your work on it. Press New sponge or N again to go on."
    :work => "You'd lose your work on this sponge. Press Try again or T again to go on."
    :record => "This sponge would lose its chance of a record. Press Watch or W again to go on."
  }
}

view Progress(report: Report) {
  <dl class="score">
    <div><dt>"Refills"</dt><dd>{report.refills}</dd></div>
    <div><dt>"Stamps"</dt><dd>{report.stamps}</dd></div>
    <div>
      <dt>"Your best"</dt>
      <dd>
        if report.fewest_refills is some(best) { {best} } else { "–" }
      </dd>
    </div>
  </dl>
  <p role="status" class="verdict" class.clean={report.verdict?.is_clean() == true}>
    if report.verdict is some(verdict) {
      <strong>{verdict.headline()}</strong>" {verdict.detail()}"
      if verdict.is_clean() and not verdict.is_late() and report.was_stamp_helped {
        " The demonstration helped, so it's no record."
      }
    } else if report.is_watching {
      "You're watching a demonstration. Press anywhere in the room to take over."
    } else {
      "Nothing is stamped yet. The paper shows paint that the foam hides."
    }
    if report.was_helped and not report.is_watching {
      <small>"The demonstration helped, so this try can't set a record. Another try can."</small>
    }
    if report.stamps >= scoring_stamps {
      <small>
        "This sponge has had its {scoring_stamps} stamps, so further ones set no record."
      </small>
    }
  </p>
}

data Line { place: Text, water: Size, paint: Size }
Line is Fields

fn line(place: Str, mix: Mix) -> Line { Line { place, water: mix.water, paint: mix.pigment() } }

view Count(tally: Tally) {
  live places: List<Line> = [
    line("Sponge", tally.sponge),
    line("Basin", tally.basin),
    line("Drain", tally.drain),
    line("Paper", tally.paper),
  ]
  live columns = [
    data_table.column("place", "Where", sortable: false),
    data_table.column("water", "Water, µL", sortable: false, numeric: true),
    data_table.column("paint", "Paint, grains", sortable: false, numeric: true),
  ]
  live lines =
    data_table.table(@places + [line("Supplied", tally.supplied)], row => row.place, @columns)

  <div class="count">
    <h2>"Where the paint is"</h2>
    <div class="shares" aria-hidden="true">
      for place in @places key place.place {
        <span style.width="{F64(place.paint) * 100.0 / F64(max(tally.supplied.pigment(), 1))}%"></span>
      }
    </div>
    <data_table.Table
      table={@lines}
      label="Where the water and the paint are"
      cards={false}
      cell={Figure}
    />
  </div>
}

view Figure(row: Line, field: Text) {
  match field {
    "water" => "{row.water.with_commas()}"
    "paint" => "{row.paint.with_commas()}"
    else => "{row.place}"
  }
}

// The page: the room on a canvas, and the panel beside it.
import browser
import widgets/shortcuts
import widgets/tooltips
import ./droppers { Droppers }
import ./game { Game }
import ./ledger { Ledger }
import ./panel { Panel }
import ./paper { Paper }
import ./plumbing { Plumbing }
import ./routine
import ./session
import ./sponge { Sponge }
import ./touch
import ./water { Water }
import ./world { World }

// These list all the code that may move liquid outside the sponge. That code's own claims say when.

// Once a sponge is set up, only the tap and the droppers add anything.
claim never uses Ledger.supply except [World.new, Plumbing.step, Droppers.step]

// Blotting is the one way to take the sponge below a third of its water, and only a stamp does it.
// It takes two claims to say that it's done within both of these, since one that listed both would
// allow either. World.stamp counts the stamp and judges it, and Sponge.stamp keeps each pore to the
// paper that's under it.
claim never uses Ledger.blot except [World.stamp]
claim never uses Ledger.blot except [Sponge.stamp]

// Dried paint leaves a pore only by kneading or by a stamp. Rubbing it off takes two claims, for
// the same reason as blotting does.
claim never uses Ledger.loosen except [Sponge.step]
claim never uses Ledger.rub_off except [World.stamp]
claim never uses Ledger.rub_off except [Sponge.stamp]

// A print changes only by bleeding, until the next stamp.
claim never uses Ledger.bleed except [Paper.step]
claim never uses Ledger.change_sheet except [World.stamp]

// The sponge drinks only by touch, and trades with the basin only through a mouth that's open.
claim never uses Ledger.soak_up except [touch.draw_in]
claim never uses touch.draw_in except [Sponge.breathe]
claim never uses Ledger.squeeze_out except [Sponge.breathe]

// Drops mingle only by trading, which they do only when they're near.
claim never uses Ledger.mingle except [Water.trade]

// Nothing reaches the drain but by the plughole.
claim never uses Ledger.drain_away except [Water.remove]
claim never uses Water.remove except [Water.remove_spent]

// Only a press on the tap, Refill or the demonstration starts a refill.
claim never uses Plumbing.refill except [World.step, World.refill]
claim never uses World.refill except [Game.obey, Game.demonstrate]

// Outside a refill, only a press on the plug, or its button or key, works it.
claim never uses Plumbing.toggle_plug except [World.step, World.toggle_plug]
claim never uses World.toggle_plug except [Game.obey]

// The demonstration can't help without being noted.
claim never uses routine.demonstration except [Game.demonstrate]

view Page() {
  var listener = shortcuts.Listener()

  // A key that's held down goes on squeezing, but gives any other order only once.
  fn hear(key: KeyEvent) {
    order = @listener.press(key, panel.commands) else return
    if not key.repeat or order is :squeeze(_) { session.give(order) }
  }

  <main class="dark" on.keydown={hear(event)}>
    <div class="room">
      <canvas
        role="img"
        aria-label="A sponge full of paint, cut open, in a basin under a tap and a sheet of paper"
        class="on-{session.hovered.name}"
        on.mount={await session.play(element)}
        on.pointerdown={session.press(event)}
        on.pointermove={session.move(event)}
        on.pointerup={session.release(event)}
        on.pointercancel={session.leave(event)}
        on.pointerleave={session.leave(event)}
      ></canvas>
      if session.gpu_state.is_missing { <p class="alert">"This page needs WebGPU."</p> }
    </div>
    <Panel/>

    // A button's tooltip would cover the question.
    if session.report?.question is none { <tooltips.Tooltips/> }
  </main>
}

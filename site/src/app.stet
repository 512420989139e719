import icons { Icon }
import widgets/dialog
import widgets/toasts
import ./book
import ./desk
import ./draft
import ./editor/editor { Editor }
import ./gigs { gigs }
import ./keys
import ./link_follower  // Its task starts with the page.
import ./opening
import ./panels/caption { Caption }
import ./panels/controls { Controls }
import ./panels/help { Help }
import ./panels/result { Result }
import ./panels/riders { Riders }
import ./panels/set_list { SetList }
import ./panels/waiting { Waiting }
import ./progress
import ./rules/scores { Scores }
import ./scene/board { Board }
import ./session
import ./sound

// Only a move records a score, so leaving, reloading, restarting and undoing can't earn one.
claim never uses Scores.record except [session.play]

// Only taking in a booked gig, or deleting one, removes a score.
claim never uses Scores.forget except [desk.admit, desk.ask_to_delete]

// A saved gig is removed only once the player has said so, or another gig has been saved.
claim before book.remove(id) {
  dialog.confirm returned true or any book.put(entry) returned true { entry.id != id }
}

live shows_board = draft.current is none and opening.awaited is none

view Page() {
  <div
    class="app dark"
    on.keydown={if @shows_board { keys.press(event) }}
    on.keyup={keys.release(event)}
  >
    if draft.current is some(shown) {
      <Editor shown={shown}/>
    } else if opening.awaited is some(title) {
      <Waiting title={title}/>
    } else {
      <Playing key={opening.admissions}/>
    }
    <dialog.ConfirmDialog/>
    <toasts.ToastList/>
  </div>
}

view Playing() {
  var shows_set_list = false
  var shows_help = false

  <div class="page">
    <div class="first-screen">
      <Masthead on.browse={@shows_set_list = true} on.help={@shows_help = true}/>
      <Billing/>
      <main class="stage">
        <div class="scene"><Board key={session.gig.id()}/></div>
        <Caption/>
        if session.game.is_won() { <Result on.browse={@shows_set_list = true}/> }
      </main>
      <Controls/>
    </div>
    <p class="tip">{session.gig.tip}</p>
    <Riders/>
    if @shows_set_list { <SetList on.close={@shows_set_list = false}/> }
    if @shows_help { <Help on.close={@shows_help = false}/> }
  </div>
}

view Masthead(on.browse, on.help) {
  <header class="masthead">
    <h1>"Double Bass, " <small>"Small Taxi"</small></h1>
    <button class="ghost" aria-label="Set list" on.click={on.browse()}>
      <Icon name={icons.list_music}/><span class="wide-only">"Set list"</span>
    </button>
    <button class="ghost" aria-label="How to play" on.click={on.help()}>
      <Icon name={icons.circle_question_mark}/><span class="wide-only">"How to play"</span>
    </button>
    <button
      class="ghost icon"
      aria-label={if sound.is_muted { "Turn sound on" } else { "Turn sound off" }}
      on.click={sound.toggle()}
    >
      <Icon name={if sound.is_muted { icons.volume_x } else { icons.volume_2 }}/>
    </button>
  </header>
}

view Billing() {
  <section class="billing" aria-label="This gig">
    <hgroup>
      <p>
        if session.gig_index is some(index) { "Gig {index + 1} of {gigs.size}" } else { "Your gig" }
      </p>
      <h2 class="gig-title" class.long={session.gig.title.char_count() > 24}>
        {session.gig.title}
      </h2>
    </hgroup>
    <dl class="meter">
      <div><dt>"Moves"</dt><dd>"{session.game.moves()}"</dd></div>
      <div><dt>"Par"</dt><dd>"{session.gig.par}"</dd></div>
    </dl>
    if unsaved_warning() is some(warning) { <p class="unsaved" role="alert">{warning}</p> }
  </section>
}

fn unsaved_warning() -> Text? {
  if session.gig.booked_as is some(id) {
    if book.is_unsaved(id) { return "Storage is full, so this gig isn't saved." }
    if book.find(id) is none {
      return "Another tab changed or deleted this gig. It isn't saved."
    }
  }

  if progress.has_unsaved_moves {
    return "Your moves can't be saved, so a reload will lose them."
  }

  none
}

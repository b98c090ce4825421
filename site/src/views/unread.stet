import browser
import icons { Icon }
import widgets/dialog
import ../state

// Offers saved text that couldn't be read, just as it was, so that someone can mend and restore it.
pub view Unread() {
  for at, text in state.unread_texts key at {
    is_current = at == 0 and state.is_unreadable
    <div class="alert unread" class.warning={is_current}>
      <p>
        if is_current {
          "What this browser had saved couldn’t be read, so here is the example."
        } else {
          "Something that this browser saved earlier couldn’t be read, and is set aside."
        }
      </p>
      <button class="small" on.click={Files.download(File([text], "budget-unreadable.txt"))}>
        <Icon name={icons.download}/>
        if at == 0 { "Download the unreadable text" } else { "Download the older text" }
      </button>
      <button class="small ghost" on.click={discard(text)}>
        if at == 0 { "Discard it" } else { "Discard the older text" }
      </button>
    </div>
  }
}

action discard(text: Text) {
  skip if running

  is_sure = await dialog.confirm(
    "Discard the unreadable text?",
    detail: "It may hold a budget that could be mended, and Undo won’t bring it back.",
    accept: "Discard",
    is_destructive: true,
  )
  if is_sure { state.discard_unread(text) }
}

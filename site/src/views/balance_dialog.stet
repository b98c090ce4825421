import editing { Draft }
import locale
import time { Date }
import widgets/dialog
import ../rules/money { Balance }
import ../state
import ./fields { FormButtons }
import ./gone_through

// Unlike the other forms' amounts, this one may be negative.
data SignedAmount { cents: Balance }

SignedAmount is Shown {
  fn text(self) -> Text { money.plain(@cents) }
}

SignedAmount is FromText {
  misfit = "must be an amount such as 125.50 or -40"

  fn read(text: Str) -> SignedAmount? { SignedAmount { cents: try money.parse(text) } }
}

data BalanceForm { amount: SignedAmount, date: Date }

pub view EnterBalance(label: Str) {
  var is_entering = false

  <button class="small primary" on.click={@is_entering = true}>{label}</button>
  if @is_entering { <BalanceDialog on.close={@is_entering = false}/> }
}

// The amount starts blank, so that an old one isn't saved as today's by mistake.
view BalanceDialog(on.close) {
  var draft = Draft<BalanceForm>.blank().preset((edit fresh) => fresh.date.set(state.today))

  fn save(entered: BalanceForm) {
    if state.change_budget(it => it.enter_balance(entered.amount.cents, entered.date)) {
      gone_through.show_ticks()
      on.close()
    }
  }

  fn keep_the_date() {
    @draft.date.set(state.balance.date)
    Window.focus("balance-amount")
  }

  <dialog.AlertDialog aria-labelledby="balance-title" on.close={on.close()}>
    <form id="balance-form" edits={edit @draft} key="balance" on.submit={save(form)}>
      <h2 id="balance-title">"What does the bank show?"</h2>
      // A phone's keypad for decimals may have no minus sign, so this doesn't ask for one.
      <label>
        "Balance"
        <input id="balance-amount" placeholder="$" value={edit @draft.amount} required autofocus/>
      </label>
      <label>"Date" <input type="date" value={edit @draft.date} required/></label>
      if state.balance.date != state.today {
        <p>
          "Only correcting the amount? "
          <button type="button" class="link" on.click={keep_the_date()}>
            "Keep {locale.date(state.balance.date, :month_and_day)}"
          </button>
        </p>
      }
      <FormButtons form_id="balance-form" can_delete={false} on.cancel={on.close()}/>
    </form>
  </dialog.AlertDialog>
}

import icons { Icon }
import widgets/toasts
import ../rules/money { Balance }

pub view IconButton(label: Str, icon: icons.Drawing, ...button) {
  <button type="button" class="ghost icon" aria-label={label} data-tip={label} ...>
    <Icon name={icon}/>
  </button>
}

// An amount that takes effect as soon as it's entered, with no form to submit.
pub view MoneyInput(cents: Int, on.enter: Balance, ...input) {
  fn enter(typed: Str) {
    match money.parse(typed) {
      some(amount) => on.enter(amount)
      none => toasts.show("Enter an amount such as 125.50.")
    }
  }

  <input
    class="money"
    autocomplete="off"
    value={money.dollars(cents)}
    on.change={enter(value)}
    ...
  />
}

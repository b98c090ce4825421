import icons { Icon }
import widgets/toasts
import ../rules/money { Balance }
import ./amounts { Room, longest_up_to }

pub view IconButton(label: Str, icon: icons.Drawing, ...button) {
  <button type="button" class="ghost icon" aria-label={label} data-tip={label} ...>
    <Icon name={icon}/>
  </button>
}

// An amount that takes effect as soon as it's entered, with no form to submit. Its field is wide
// enough for any amount from zero up to `most`.
pub view MoneyInput(cents: Int, most: Int, on.enter: Balance, ...input) {
  fn enter(typed: Str) {
    match money.parse(typed) {
      some(amount) => on.enter(amount)
      none => toasts.show("Enter an amount such as 125.50.")
    }
  }

  <span class="money-field">
    <Room longest={money.dollars(longest_up_to(most))}>
      <input
        class="money"
        autocomplete="off"
        value={money.dollars(cents)}
        on.change={enter(value)}
        ...
      />
    </Room>
  </span>
}

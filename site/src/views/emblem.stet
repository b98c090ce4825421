import icons { Icon }
import ../rules/category { Emblem }

table drawing(emblem: Emblem) -> icons.Drawing {
  :bag       => icons.shopping_bag
  :home      => icons.house
  :car       => icons.car
  :groceries => icons.shopping_basket
  :dining    => icons.utensils
  :power     => icons.zap
  :fun       => icons.ticket
  :savings   => icons.piggy_bank
  :health    => icons.heart_pulse
  :family    => icons.baby
}

pub view EmblemIcon(emblem: Emblem) {
  <span class="emblem emblem-{emblem.name}"><Icon name={drawing(emblem)}/></span>
}

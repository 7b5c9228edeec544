// The options that someone could choose from.

part of choices

// One option on a menu. Options with the same name, such as two bus routes, have the same constant
// and are in the same nest.
pub data Option {
  name: Text,
  // A value for each attribute, in the model's order. They're never read if it's unavailable.
  attributes: List<F64> = [],
  is_available: Bool = true,
}

// Why a menu has no shares. Each number is an option's index in the menu.
pub type MenuError = nothing_available | bad_attributes(Int) | utility_overflows(Int)

pub MenuError is Shown {
  fn text(self) -> Text {
    match self {
      :nothing_available => "no option is available"
      :bad_attributes(at) => "option {at} needs one finite number for each attribute"
      :utility_overflows(at) => "the utility of option {at} is too large for a float"
    }
  }
}

spec fn Option.is_sound(self, attribute_count: Int, gaps: Gaps) -> Bool {
  if @is_available {
    @attributes.size == attribute_count
      and every x in @attributes { x.is_finite() or (x.is_nan() and gaps is :fill) }
  }
}

fn Option.is_malformed(self, attribute_count: Size, gaps: Gaps = :reject) -> Bool {
  if not @is_available { return false }

  @attributes.size != attribute_count
    or @attributes.any(x => not x.is_finite() and (gaps is :reject or not x.is_nan()))
}

fn check_menu(menu: [Option], attribute_count: Size) fails MenuError {
  if not menu.any(option => option.is_available) { fail :nothing_available }
  if menu.find_where(option => option.is_malformed(attribute_count)) is some(at) {
    fail :bad_attributes(at)
  }
}

// A map's options, and the choices that have been made among them.

import ./condition { Condition }

pub type Options { pub readonly names: Set<Text>, pub readonly chosen: Map<Text, Bool> }

pub type OptionError =
  | unknown(Text)
  | contradicted(Text)     // The option would have to be both on and off.
  | forbidden(List<Text>)  // These rules stand in the way, in the order that they were added.
  | name_taken(Text)       // The map already has a rule with this name.

OptionError is Shown {
  fn text(self) -> Text {
    match self {
      :unknown(option) => "there's no option called \"{option}\""
      :contradicted(option) => "the option \"{option}\" can't be both on and off"
      :forbidden(rules) => {
        noun = if rules.size == 1 { "rule" } else { "rules" }
        "that's forbidden by the {noun} {rules.map(rule => "\"{rule}\"").join(" and ")}"
      }
      :name_taken(rule) => "there's already a rule called \"{rule}\""
    }
  }
}

pub fn Options.new(names: [Text]) -> Options { Options { names: Set.of(names), chosen: Map() } }

// Returns the options that haven't been chosen yet, in the order that they were declared.
pub fn Options.open(self) -> List<Text> { @names.keys().filter(option => not @chosen.has(option)) }

// Returns these options with more of them chosen.
pub fn Options.choose(self, on: [Text], off: [Text]) -> Options fails OptionError {
  claim succeeds == @can_choose(on, off)
  claim if fails error { @is_fault_of_choice(error, on, off) }
  claim if succeeds {
    identical(result.names, @names) and result.keeps_choices_of(self)
  }

  claim if succeeds {
    every option: Text { result.chosen.get(option) == @setting_after(option, on, off) }
  }

  var options = self
  options.set_all(on, true)
  options.set_all(off, false)
  options
}

fn Options.set_all(edit self, options: [Text], is_on: Bool) fails OptionError {
  claim succeeds == every option in options { (old self).can_set(option, is_on) }
  claim if fails :unknown(option) { options.has(option) and not @names.has(option) }
  claim if fails :contradicted(option) {
    options.has(option) and (old @chosen).get(option) == some(not is_on)
  }

  claim if fails error { error is :unknown(_) | :contradicted(_) }
  claim identical(@names, old @names)
  claim if succeeds {
    every option: Text {
      @chosen.get(option)
        == if options.has(option) { some(is_on) } else { (old @chosen).get(option) }
    }
  }

  for option in options {
    if not @names.has(option) { fail :unknown(option) }
    if @chosen.get(option) == some(not is_on) { fail :contradicted(option) }
    @chosen[option] = is_on
  }
}

// Fails if the condition depends on an option that wasn't declared.
pub fn Options.check_known(self, when: Condition) fails OptionError {
  claim succeeds == @knows(when)
  claim if fails error { @is_fault_of_edit(error, when) }

  if when.diagram.tests_only(@names) { return }
  for option in when.options() {
    if not @names.has(option) { fail :unknown(option) }
  }
}

pub spec fn Options.knows(self, when: Condition) -> Bool {
  every option: Text {
    if when.mentions(option) { @names.has(option) }
  }
}

pub spec fn Options.keeps_choices_of(self, earlier: Options) -> Bool {
  every option, is_on in earlier.chosen { @chosen.get(option) == is_on }
}

// Whether these choices name only declared options, and agree with each other and earlier ones.
pub spec fn Options.can_choose(self, on: [Text], off: [Text]) -> Bool {
  (every option in on { @can_set(option, true) })
    and every option in off { @can_set(option, false) and not on.has(option) }
}

spec fn Options.can_set(self, option: Text, is_on: Bool) -> Bool {
  @names.has(option) and @chosen.get(option) != some(not is_on)
}

// Whether the error names an option that's really at fault in these choices.
pub spec fn Options.is_fault_of_choice(self, error: OptionError, on: [Text], off: [Text]) -> Bool {
  match error {
    :unknown(option) => (on.has(option) or off.has(option)) and not @names.has(option)
    :contradicted(option) => (on.has(option) or @chosen.get(option) == true)
      and (off.has(option) or @chosen.get(option) == false)
    :forbidden(_) | :name_taken(_) => false
  }
}

// Whether the error names an undeclared option that the condition depends on.
pub spec fn Options.is_fault_of_edit(self, error: OptionError, when: Condition) -> Bool {
  error is :unknown(option) and when.mentions(option) and not @names.has(option)
}

// An option's setting once these choices are made, or none if it's still open.
pub spec fn Options.setting_after(self, option: Text, on: [Text], off: [Text]) -> Bool? {
  if on.has(option) { true } else if off.has(option) { false } else { @chosen.get(option) }
}

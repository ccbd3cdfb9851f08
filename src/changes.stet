// The changes that someone asks for, by a list or by a register.
import ./door { Hours, Tag }

pub type Change = add(Hours) | change(Hours) | remove

// One change for each tag, in the order that they were asked for.
pub type Changes = Map<Tag, Change>

// For each new tag, the lost one whose hours it takes over.
pub type Replacements = Map<Tag, Tag>

// What the door should answer once the change is made.
pub fn Change.hours(self) -> Hours? {
  claim (result is none) == (self is :remove)
  claim if result is some(hours) { self == :add(hours) or self == :change(hours) }

  match self {
    :add(hours) | :change(hours) => hours
    :remove => none
  }
}

// A change that suggests a mistyped tag, and could let in or lock out the wrong person.
pub type Conflict = already_there(Tag) | not_there(Tag) | nothing_to_replace(Tag)

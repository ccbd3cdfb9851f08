// The changes that someone asks for, by a list or by a register.
import ./door { Hours, Tag }

pub type Change = add(Hours) | change(Hours) | remove

// One change for each tag, in the order that they were asked for.
pub type Changes = Map<Tag, Change>

// What the door should answer once the change is made.
pub fn Change.hours(self) -> Hours? {
  claim (result is none) == (self is :remove)
  claim if result is some(hours) { self == :add(hours) or self == :change(hours) }

  match self {
    :add(hours) | :change(hours) => hours
    :remove => none
  }
}

// The new tags that take over the hours of lost ones.
pub type Replacements {
  // A new tag is the key, since it's the one that's placed.
  pub readonly lost_by_new: Map<Tag, Tag>,
}

pub const no_replacements = Replacements { lost_by_new: Map() }

pub fn Replacements.add(edit self, lost: Tag, new: Tag) { @lost_by_new[new] = lost }

pub fn Replacements.is_empty(self) -> Bool { @lost_by_new.is_empty() }

pub fn Replacements.has_new(self, tag: Tag) -> Bool { @lost_by_new.has(tag) }

// The lost tag that this one takes over from, if any.
pub fn Replacements.lost_for(self, new: Tag) -> Tag? { @lost_by_new.get(new) }

// A change that suggests a mistyped tag, and could let in or lock out the wrong person.
pub type Conflict = already_there(Tag) | not_there(Tag) | nothing_to_replace(Tag)

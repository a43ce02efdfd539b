// The people who might take from an estate, and who descends from whom.
//
// Nobody is ever removed, so a person's position, which is the order in which they were entered,
// never changes. Other modules use it to index lists of their own.

import idmap { Id, ManyToMany, NamedIdMap }
import ./refusals { Refusal }

// Someone who takes, or who would in an ancestor's place. `parents` names those of the heir's
// parents who are heirs too, and never the decedent.
pub data Heir { name: Text, parents: List<Text> = [] }

// True if each heir is listed once, and after their parents.
pub spec fn are_in_order(heirs: [Heir]) -> Bool {
  every i, heir in heirs {
    earlier = heirs[..i].map(other => other.name)
    not earlier.has(heir.name) and every parent in heir.parents { earlier.has(parent) }
  }
}

type Person { name: Text }

// A child may have two parents among the heirs, so the links are many-to-many.
pub type Family { people: NamedIdMap<Text, Person>, children: ManyToMany<Person, Person, ()> }
  claim @children.joins(@people.by_id, @people.by_id)
  // Parents come before their children, so nobody is their own ancestor.
  claim every parent: Id<Person> {
    every child: Id<Person> {
      if @children.has(parent, child) {
        @people.by_id.position_of(parent) < @people.by_id.position_of(child)
      }
    }
  }
  // A name finds the person who has it, and nobody else.
  claim every name: Text {
    if @people.find(name) is some(id) { @people.at(id).name == name }
  }
  claim every position, person in @people.by_id.values {
    @people.find(person.name) == @people.by_id.id_at(position)
  }

pub fn Family.new() -> Family {
  claim result.size() == 0

  Family { people: NamedIdMap.new(), children: ManyToMany.new() }
}

// The heir's parents have to be in the family already.
pub fn Family.add(edit self, heir: Heir) {
  claim fails == ((old self).has(heir.name) or heir.parents.any(name => not (old self).has(name)))
  claim if fails { identical(self, old self) } else { @size() == (old self).size() + 1 }
  claim if succeeds { @names() == (old self).names() + [heir.name] }
  claim every position in 0..(old self).size() {
    @name_at(position) == (old self).name_at(position)
  }

  claim every parent: Text {
    every child: Text {
      is_new_link = succeeds and child == heir.name and heir.parents.has(parent)
      @is_parent(parent, child) == ((old self).is_parent(parent, child) or is_new_link)
    }
  }

  parents = heir.parents.map(name => @people.find(name) else fail Refusal.unknown_heir(name))
  child =
    @people.add(heir.name, Person { name: heir.name }) else fail Refusal.duplicate_heir(heir.name)

  for parent in parents { _ = @children.add(parent, child, ()) }
}

pub fn Family.size(self) -> Size { @people.by_id.size() }

// Returns everyone's name, by position.
pub fn Family.names(self) -> List<Text> {
  claim result.size == @size()
  claim every position, name in result { name == @name_at(position) }
  claim every name: Text { result.has(name) == @has(name) }
  claim every i in 0..result.size {
    every j in 0..i { result[i] != result[j] }
  }

  @people.by_id.values.map(person => person.name)
}

pub fn Family.has(self, name: Str) -> Bool { @people.find(name) is not none }

pub spec fn Family.name_at(self, position: Int) -> Str {
  person = @people.by_id.values.get(position) else return ""
  person.name
}

pub spec fn Family.is_parent(self, parent: Str, child: Str) -> Bool {
  @people.find(parent) is some(above)
    and @people.find(child) is some(below)
    and @children.has(above, below)
}

pub spec fn Family.has_parent(self, child: Int) -> Bool {
  any parent in 0..child { @is_parent(@name_at(parent), @name_at(child)) }
}

pub proof fn parent_comes_first(family: Family, parent: Str, child: Int) {
  require 0 <= child < family.size() and family.is_parent(parent, family.name_at(child))
  claim family.has_parent(child)
}

pub fn Family.position_of(self, name: Str) -> Size {
  claim fails == not @has(name)
  claim if succeeds { result < @size() and @name_at(result) == name }

  id = @people.find(name) else fail Refusal.unknown_heir(name)
  @people.by_id.position_of(id)
}

// Returns the positions of a person's children.
pub fn Family.children_of(self, position: Size) -> List<Size> {
  require position < @size()
  claim every child in result { position < child < @size() }
  claim every child in 0..@size() {
    result.has(child) == @is_parent(@name_at(position), @name_at(child))
  }

  claim every i in 0..result.size {
    every j in 0..i { result[i] != result[j] }
  }

  parent = @people.by_id.id_at(position)
  @children.rights_of(parent).map(child => @people.by_id.position_of(child))
}

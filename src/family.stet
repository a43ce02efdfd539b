// The people who might take from an estate, and who descends from whom.
//
// Nobody is ever removed, so a person's position, which is the order in which they were entered,
// never changes. Other modules use it to index lists of their own.

import idmap { Id, ManyToMany, NamedIdMap }
import ./refusals { Refusal }

// Someone who takes, or who would in an ancestor's place. `parents` names those of the heir's
// parents who are heirs too, and never the decedent.
pub data Heir { name: Text, parents: List<Text> = [] }

type Person { name: Text }

// A child may have two parents among the heirs, so the links are many-to-many.
pub type Family { people: NamedIdMap<Text, Person>, children: ManyToMany<Person, Person, ()> }
  claim @children.joins(@people.by_id, @people.by_id)
  // Parents come before their children, so nobody is their own ancestor.
  claim every parent: Id<Person> {
    every child: Id<Person> {
      if @children.has(parent, child) {
        @people.by_id.position_of(parent) < @people.by_id.position_of(child)
      }
    }
  }

pub fn Family.new() -> Family {
  Family { people: NamedIdMap.new(), children: ManyToMany.new() }
}

// The heir's parents have to be in the family already.
pub fn Family.add(edit self, heir: Heir) {
  claim if fails { identical(self, old self) } else { @size() == (old self).size() + 1 }

  parents = heir.parents.map(name => @people.find(name) else fail Refusal.unknown_heir(name))
  child =
    @people.add(heir.name, Person { name: heir.name }) else fail Refusal.duplicate_heir(heir.name)

  for parent in parents { _ = @children.add(parent, child, ()) }
}

pub fn Family.size(self) -> Size { @people.by_id.size() }

// Returns everyone's name, by position.
pub fn Family.names(self) -> List<Text> { @people.by_id.values.map(person => person.name) }

pub fn Family.has(self, name: Str) -> Bool { @people.find(name) is not none }

pub fn Family.position_of(self, name: Str) -> Size {
  claim if succeeds { result < @size() }

  id = @people.find(name) else fail Refusal.unknown_heir(name)
  @people.by_id.position_of(id)
}

// Returns the positions of a person's children.
pub fn Family.children_of(self, position: Size) -> List<Size> {
  require position < @size()
  claim every child in result { position < child < @size() }

  parent = @people.by_id.id_at(position)
  @children.rights_of(parent).map(child => @people.by_id.position_of(child))
}

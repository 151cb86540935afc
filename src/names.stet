// An index of where each of a script's names is set and used.
import ./python { Access, Binding, Statement, Use }

// `statement` is a position in Script.statements.
pub data Setter { statement: Size, binding: Binding }
pub data Mention { statement: Size, use: Use }

// Both lists are in the script's order.
pub data Name { setters: List<Setter> = [], mentions: List<Mention> = [] }

pub type Names { pub readonly by_name: Map<Text, Name> }

pub fn Names.new(statements: [Statement]) -> Names {
  var by_name = Map<Text, Name>()
  for index, statement in statements {
    for binding in statement.bindings {
      by_name.get_or_insert(binding.name, Name {}).setters
        .push(Setter { statement: index, binding })
    }
  }

  for index, statement in statements {
    for use in statement.uses {
      by_name.get_or_insert(use.name, Name {}).mentions.push(Mention { statement: index, use })
    }
  }

  Names { by_name }
}

pub fn Names.get(self, name: Str) -> read Name {
  @by_name.get(name) else panic("every name that a statement gives is in the index")
}

pub fn Name.has(self, access: Access) -> Bool {
  @mentions.any(mention => mention.use.access == access)
}

// Whether one statement sets it, and nothing else does.
pub fn Name.has_one_setter(self) -> Bool { @setters.size == 1 and not @has(:assigns) }

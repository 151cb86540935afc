// An index of where each of a script's names is set and used.
import ./python { Access, Binding, Statement, Use }

// `statement` is a position in Script.statements.
pub data Setter { statement: Size, binding: Binding }
pub data Mention { statement: Size, use: Use }

// Both lists are in the script's order.
pub data Name { setters: List<Setter> = [], mentions: List<Mention> = [] }

pub type Names { pub readonly by_name: Map<Text, Name> }

pub spec fn lists_setter(by_name: Map<Text, Name>, index: Int, binding: Binding) -> Bool {
  by_name.get(binding.name) is some(name)
    and any setter in name.setters { setter.statement == index }
}

pub spec fn lists_use(by_name: Map<Text, Name>, index: Int, use: Use) -> Bool {
  by_name.get(use.name) is some(name)
    and any mention in name.mentions { mention.statement == index and mention.use == use }
}

pub spec fn lists_setters(by_name: Map<Text, Name>, statements: [Statement]) -> Bool {
  every i, statement in statements {
    every binding in statement.bindings { lists_setter(by_name, i, binding) }
  }
}

// Whether each setter is a binding of that name in its statement.
pub spec fn has_only_setters(by_name: Map<Text, Name>, statements: [Statement]) -> Bool {
  every variable, name in by_name {
    every setter in name.setters {
      setter.binding.name == variable
        and setter.statement < statements.size
        and statements[setter.statement].bindings.has(setter.binding)
    }
  }
}

pub spec fn lists_uses(by_name: Map<Text, Name>, statements: [Statement]) -> Bool {
  every i, statement in statements {
    every use in statement.uses { lists_use(by_name, i, use) }
  }
}

pub fn Names.new(statements: [Statement]) -> Names {
  claim lists_setters(result.by_name, statements) and lists_uses(result.by_name, statements)
  claim has_only_setters(result.by_name, statements)

  var by_name = Map<Text, Name>()
  for index, statement in statements {
    invariant lists_setters(by_name, statements[..index])
    invariant has_only_setters(by_name, statements)

    for at, binding in statement.bindings {
      invariant lists_setters(by_name, statements[..index])
      invariant has_only_setters(by_name, statements)
      invariant every done in statement.bindings[..at] { lists_setter(by_name, index, done) }

      by_name.get_or_insert(binding.name, Name {}).setters
        .push(Setter { statement: index, binding })
    }
  }

  for index, statement in statements {
    invariant lists_setters(by_name, statements) and lists_uses(by_name, statements[..index])
    invariant has_only_setters(by_name, statements)

    for at, use in statement.uses {
      invariant lists_setters(by_name, statements) and lists_uses(by_name, statements[..index])
      invariant has_only_setters(by_name, statements)
      invariant every done in statement.uses[..at] { lists_use(by_name, index, done) }

      by_name.get_or_insert(use.name, Name {}).mentions.push(Mention { statement: index, use })
    }
  }

  Names { by_name }
}

pub fn Names.get(self, name: Str) -> read Name {
  @by_name.get(name) else panic("every name that a statement gives is in the index")
}

pub fn Name.has(self, access: Access) -> Bool {
  @mentions.any(mention => mention.use.access == access)
}

// Whether one statement sets it, and nothing else does.
pub fn Name.has_one_setter(self) -> Bool { @setters.size == 1 and not @has(:assigns) }

part of survey

// No name is blank, and no two works or photographs have the same one, in whatever case.

pub type NameRefusal = blank | taken | taken_by_photograph | is_gone

fn Survey.check_name(self, name: Str, owner: Int?) {
  if is_blank(name) { fail NameRefusal.blank }
  wanted = unicode.name_key(name)
  for number, work in @works {
    if number != owner and unicode.name_key(work.name) == wanted { fail NameRefusal.taken }
  }

  for number, photograph in @photographs {
    if number != owner and unicode.name_key(photograph.name) == wanted {
      fail NameRefusal.taken_by_photograph
    }
  }
}

fn Survey.has_good_names(self) -> Bool {
  claim result == @is_well_named()

  var owners = Map<Text, Int>()
  numbers = @numbers()
  for at, number in numbers {
    invariant every done in numbers[..at] {
      not is_blank(@name_of(done)) and owners.get(unicode.name_key(@name_of(done))) == done
    }

    invariant every key, owner in owners {
      numbers[..at].has(owner) and unicode.name_key(@name_of(owner)) == key
    }

    name = unicode.name_key(@name_of(number))
    if is_blank(@name_of(number)) or owners.has(name) { return false }
    owners[name] = number
  }

  not is_blank(@title)
}

// Returns the number of the work that has this name, in whatever case.
pub fn Survey.find(self, name: Str) -> Int? {
  wanted = unicode.name_key(name)
  @works.keys().first_where(number => unicode.name_key(@name_of(number)) == wanted)
}

fn is_blank(name: Str) -> Bool { unicode.trim(name).is_empty() }

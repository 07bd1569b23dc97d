// The names that a caller holds and no article has. They're gathered from every request, since
// `refresh` may be its last line, but only as many are kept as a refresh can retire.
const max_names = 50_000
const max_total_size = 2_000_000

pub type Missing {
  pub readonly names: Set<Text> = Set(),
  total_size: Size = 0,
  pub readonly is_too_many: Bool = false,
}
  claim @total_size == size_of_all(@names.keys())

  // **Bounded memory,** however many names are added.
  claim can_retire(@names.keys())

pub spec fn can_retire(names: [Text]) -> Bool {
  names.size <= max_names and size_of_all(names) <= max_total_size
}

spec fn size_of_all(names: [Text]) -> Int { names.sum(name => name.size) }

pub spec fn with_name(names: [Text], name: Text) -> [Text] {
  if names.has(name) { names } else { names + [name] }
}

// Whether this has all of these names, or else knows that there are too many.
pub spec fn Missing.stands_for(self, names: [Text]) -> Bool {
  if can_retire(names) { not @is_too_many and @names.keys() == names } else { @is_too_many }
}

pub fn Missing.new() -> Missing {
  claim result.stands_for([])

  Missing {}
}

pub fn Missing.add(edit self, name: Str) {
  claim if old @is_too_many {
    @is_too_many
  } else {
    @stands_for(with_name(old @names.keys(), name))
  }

  if @is_too_many or @names.has(name) { return }
  if @names.size == max_names or name.size > max_total_size - @total_size {
    @is_too_many = true
    return
  }

  @names.add(name)
  @total_size += name.size
}

// What a refresh has to retire.
pub type Gone = names(List<Text>) | too_many

pub fn Missing.into_gone(take self) -> Gone {
  claim (result is :too_many) == old @is_too_many
  claim if result is :names(names) {
    is_permutation(names, old @names.keys()) and is_in_byte_order(names)
  }

  if @is_too_many { return :too_many }

  var names = (take @names).into_list()
  names.sort()
  :names(names)
}

// It also means that no name comes twice.
pub spec fn is_in_byte_order(names: [Text]) -> Bool {
  every i in 0..names.size {
    every j in 0..i { names[j] < names[i] }
  }
}

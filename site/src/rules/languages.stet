// The table's languages. They form a tree whose root is the source, and each of the others is
// either translated from the one above it, or is a regional variant that inherits from it.
import json { Json }
import ./plurals { PluralRule }

// A language's id is always greater than those above it, so every walk up the tree ends.
pub type LanguageId = Int where it >= 0
pub const source_id: LanguageId = 0

pub type Origin = source | translated(from: LanguageId) | regional(parent: LanguageId)

pub fn Origin.upstream(self) -> LanguageId? {
  match self {
    :source => none
    :translated(id) | :regional(id) => id
  }
}

// A code names its language's exported file.
pub type Code = Text where is_code(it), "must be a code such as fr or pt-BR"

fn is_code(text: Str) -> Bool {
  not text.is_empty() and text.bytes.all(c => c is 'a'..='z' | 'A'..='Z' | '0'..='9' | '-' | '_')
}

pub fn is_same_code(a: Str, b: Str) -> Bool {
  a.replace("_", "-").equals_no_case_ascii(b.replace("_", "-"))
}

pub data Language { code: Code, name: Text, plurals: PluralRule, origin: Origin }

pub type Refusal = code_taken | no_upstream | has_dependents | is_source

pub type Languages { pub readonly by_id: Map<LanguageId, Language>, next_id: LanguageId }
  claim @by_id.get(source_id) is some(source) and source.origin == :source
  claim every id, _ in @by_id { id < @next_id }
  claim every id, language in @by_id {
    id == source_id or (language.origin.upstream() is some(up) and up < id and @by_id.has(up))
  }
  // A regional language has the cells that its parent has, so there's always one to inherit from.
  claim every _, language in @by_id {
    if language.origin is :regional(parent) { @by_id.get(parent)?.plurals == language.plurals }
  }

pub Languages is Json

pub fn Languages.new(code: Code, name: Str, plurals: PluralRule) -> Languages {
  var by_id = Map<LanguageId, Language>()
  by_id[source_id] = Language { code, name, plurals, origin: :source }
  Languages { by_id, next_id: source_id + 1 }
}

pub fn Languages.at(self, id: LanguageId) -> read Language {
  @by_id.get(id) else panic("there's no such language")
}

// The language that this one is translated from, or inherits from.
pub fn Languages.upstream(self, id: LanguageId) -> LanguageId? {
  claim if result is some(up) { up < id }
  claim every other: LanguageId {
    origin = @by_id.get(id)?.origin
    (result == other) == (origin == :translated(other) or origin == :regional(other))
  }

  (try @by_id.get(id)).origin.upstream()
}

// The language that this one inherits from, which only a regional language has.
pub fn Languages.parent(self, id: LanguageId) -> LanguageId? {
  claim if result is some(parent) { parent < id }
  claim every other: LanguageId {
    (result == other) == (@by_id.get(id)?.origin == :regional(other))
  }

  :regional(parent) = (try @by_id.get(id)).origin else return none
  parent
}

// The path from the source down to this language, including both.
pub fn Languages.lineage(self, id: LanguageId) -> List<LanguageId> {
  var path: List<LanguageId> = [id]
  while @upstream(path[0]) is some(up) { path.insert(0, up) }
  path
}

// The order of the grid's columns, in which each language is followed by those that depend on it.
pub fn Languages.in_order(self) -> List<LanguageId> {
  claim is_permutation(result, @by_id.keys())

  @by_id.keys().sorted_by(id => @lineage(id))
}

// An id means something only in its own table, and another tab can replace that. So anything that
// waits for the person keeps its language's code.
pub fn Languages.id_of(self, code: Str) -> LanguageId? {
  @by_id.keys().first_where(id => is_same_code(@at(id).code, code))
}

pub fn Languages.has_code(self, code: Str) -> Bool { @id_of(code) is not none }

pub fn Languages.has_dependents(self, id: LanguageId) -> Bool {
  @by_id.any((_, language) => language.origin.upstream() == id)
}

// A regional language gets its parent's plural rule, whichever one it came with.
pub fn Languages.add(edit self, take language: Language) -> LanguageId {
  claim if fails { identical(self, old self) } else { not (old @by_id).has(result) }
  claim every id, other in old @by_id { @by_id.get(id) == other }
  claim if succeeds {
    @by_id.get(result) is some(added)
      and added.origin == old language.origin
      and (added.origin is :regional(_) or added.plurals == old language.plurals)
  }

  up = language.origin.upstream() else fail Refusal.no_upstream
  upstream = @by_id.get(up) else fail Refusal.no_upstream
  if @has_code(language.code) { fail Refusal.code_taken }
  if language.origin is :regional(_) { language.plurals = upstream.plurals }

  id = @next_id
  @next_id += 1
  @by_id[id] = language
  id
}

pub fn Languages.remove(edit self, id: LanguageId) {
  claim if fails { identical(self, old self) } else { not @by_id.has(id) }
  claim fails == (id == source_id or any _, other in old @by_id { other.origin.upstream() == id })
  claim every other, language in old @by_id { other == id or @by_id.get(other) == language }

  if id == source_id { fail Refusal.is_source }
  if @has_dependents(id) { fail Refusal.has_dependents }
  @by_id.retain((other, _) => other != id)
}

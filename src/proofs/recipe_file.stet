// A lemma for the proof that two bases are never blended.
part of recipe_file

proof fn base_is_one_section(found: [Section]) {
  require base_count(found) <= 1
  claim if base_count(found) == 0 { entries_under("base", found) == [] }
  claim every section in found {
    if section.title == "base" { entries_under("base", found) == section.entries }
  }

  if found.size > 0 { base_is_one_section(found[..found.size - 1]) }
}

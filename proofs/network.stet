// A lemma about paths.

part of network

pub proof fn show_path(choices: [Choices], path: Path) {
  require is_path(choices, path.members)
  claim reaches(choices, path.members[0], path.members[path.members.size - 1])
}

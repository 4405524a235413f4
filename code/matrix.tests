test "every payload cell is in four checks, and every parity cell in at least two" {
  var counts = [0; word_count]
  for links in groups {
    for link in links { counts[link.word] += 1 }
  }

  expect counts[..payload_words].all(count => count == 4)
  expect counts[payload_words..].all(count => count >= 2)
}

test "the checks are sparse, and of nearly one size" {
  expect groups.size == group_count
  expect groups.all(links => 34 <= links.size <= 35)
}

test "no two checks have two cells in common" {
  for at, links in groups {
    expect Set.of(links.map(link => link.word)).size == links.size
    for earlier in groups[..at] {
      differences = links.filter_map(link => {
        other = try earlier.first_where(candidate => candidate.word == link.word)
        some((link.turn - other.turn).floor_mod(64))
      })

      expect Set.of(differences).size == differences.size
    }
  }
}

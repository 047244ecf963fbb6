test "the search agrees with the transitive closure, for every graph of four follow-ups" {
  for edges in 0..1 << 16 {
    direct = List.filled_by(16, bit => ((edges >> bit) & 1) == 1)
    var reaches = copy direct
    for via in 0..4 {
      for from in 0..4 {
        for to in 0..4 {
          if reaches[from * 4 + via] and reaches[via * 4 + to] { reaches[from * 4 + to] = true }
        }
      }
    }

    found = is_in_circle("0", name => {
      from = name.to_int() else panic("a name is a digit")
      [0, 1, 2, 3].filter(to => direct[from * 4 + to]).map(to => "{to}")
    })

    expect found == reaches[0]
  }
}

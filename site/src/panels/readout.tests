fn headline_for(ice: Int, front: Int, is_at_edge: Bool) -> Text {
  headline(Speeds { ice, front, is_at_edge })
}

test headline_for {
  1, -50, false => "The glacier is shrinking, but its ice still flows forward."
  1, 0, false   => "The tip has paused, so the rock that arrives piles into a ridge."
  1, 50, false  => "The glacier is growing, and sweeps up any rock in its way."
  1, 0, true    => "The glacier has reached the map's edge, and can go no farther."
  0, -50, false => "The glacier is shrinking."
  0, 0, false   => "The tip has paused."
  0, 50, false  => "The glacier is growing."
  0, 0, true    => "The glacier has reached the map's edge, and can go no farther."
  -1, -50, true => "The glacier is shrinking."
  -1, 0, false  => "The tip has paused."
}

// Why a search of the grid finds the leaders that are close to a site.

part of coincidence

proof fn can_join_itself(position: Direction) {
  claim can_join(position, position)

  direction.no_distance_to_itself(position)
  close_home_is_searched(position, position)
}

proof fn can_join_if_close(position: Direction, leader: Direction) {
  about is_surely_coincident(leader, position)
  claim if is_surely_coincident(leader, position) { can_join(position, leader) }

  if is_surely_coincident(leader, position) {
    prove are_close_on_each_axis(leader, position) and coincide(leader, position)
    close_home_is_searched(leader, position)
  }
}

proof fn close_home_is_searched(leader: Direction, position: Direction) {
  require are_close_on_each_axis(leader, position)
  claim is_searched(home_of(leader), position)

  slabs_within_margin(position.vector().x, leader.vector().x)
  slabs_within_margin(position.vector().y, leader.vector().y)
  slabs_within_margin(position.vector().z, leader.vector().z)
}

proof fn slabs_within_margin(center: F64, other: F64) {
  require -1.001 <= center <= 1.001, -1.001 <= other <= 1.001, (other - center).abs() <= 1.005e-12
  claim slab_at(center - search_margin) <= slab_at(other) <= slab_at(center + search_margin)

  slabs_are_in_order(center - search_margin, other)
  slabs_are_in_order(other, center + search_margin)
}

proof fn slabs_are_in_order(low: F64, high: F64) {
  require -2.0 <= low <= high <= 2.0
  claim slab_at(low) <= slab_at(high)

  spec first = (low / cube_width).round()
  spec second = (high / cube_width).round()
  prove low / cube_width <= high / cube_width
  prove first <= second
  prove -2e11 <= first and second <= 2e11
}

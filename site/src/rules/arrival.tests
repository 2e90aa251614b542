expect needs_a_bridge(:orchards, :market) and not needs_a_bridge(:orchards, :west_quay)

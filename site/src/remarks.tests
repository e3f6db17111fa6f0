const flowing = Readings { molten: 5, solid: 4, erupted: 9 }
const building = Readings { ..flowing, new_land_cells: 1 }
const cold = Readings { solid: 9, erupted: 9 }

expect about_change(Readings {}, flowing) is none
expect about_change(flowing, building) == first_land
expect about_change(building, building) is none
expect about_change(flowing, cold) == all_set
expect about_change(cold, flowing) == revived

test brief_for {
  1, [:plain(:right_shin)]                        => "Mr Mensah has a boat to catch at Lake Togo, and can see it. Close the right shin of his lozenge print."
  45, [:patch, :tight(:right_thigh), :turn_up]    => "Chief Sossou has left a pot of beans on the fire. Close the patch, the right thigh and the turn-up of his herringbone. The right thigh is tight."
  14, [:tight(:left_thigh), :tight(:right_thigh)] => "Captain Lamboni has just been told that it is twins. Close the left thigh and the right thigh of his wave print. Both thighs are tight."
}

expect Set.of(List.filled_by(365, index => name_of(index + 1))).size == 365

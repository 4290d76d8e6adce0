expect describe(Tastes { favorite: :kiss, bugbear: :chase, pace: :leisurely, eyes: :weak })
  == "Loves kisses, yawns at chases. Doesn't mind it slow. Needs a bright lamp."

// The twelve cases that teach the game, in order. Their gardens came from the generator, and are
// written out here so that a change to it won't alter a case that someone has half solved.

pub data Chapter { title: Text, charge: Text, lesson: Text, epilogue: Text, sketch: Text }

pub const chapters: List<Chapter> = [
  Chapter {
    title: "The Vicar’s Savoys",
    charge: "The vicar woke to find his savoys flat, and the pig looking thoughtful.",
    lesson: "Clara Cobb is sweating. She says 5, but can see only 4 plots, so all of column C is trampled. That’s the Cobbs’ one mistake, so you can trust the other yellow hat.",
    epilogue: "The goat is found behind the vestry with a savoy on each horn. The vicar’s next sermon is on rash judgment.",
    sketch: """
      -    -    -    -    -    -
      B0→  .    .    #    .    -
      A1→  .    .    #    #    shed
      -    .    T    #    #    -
      B1→  .    .    #    .    sty
      -    A0↑  -    C5↑  C2↑  -
      """,
  },
  Chapter {
    title: "A Matter of Coleslaw",
    charge: "The school’s cabbages have been shredded, some weeks before the cook intended.",
    lesson: "Cabbages matter as much as mud. Mark a plot as spared as soon as you know, and the other counts will close in.",
    epilogue: "The pig is told to write “I must not” a hundred times. It eats the chalk.",
    sketch: """
      -    -    -    -    -    -
      C1→  .    .    #    .    shed
      -    T    .    #    #    C1←
      A3→  .    #    #    #    sty
      B0→  .    .    #    .    -
      -    B0↑  -    A5↑  A2↑  -
      """,
  },
  Chapter {
    title: "The Miller’s Midnight",
    charge: "The miller heard crunching all night, and assumed that it was the mill.",
    lesson: "The damage is all one patch. A plot that it can’t reach was spared, and a plot that it can’t do without was trampled.",
    epilogue: "The goat had flour on its beard the whole time. Nobody had liked to mention it.",
    sketch: """
      -    D1↓  -    C2↓  A3↓  B2↓  -
      -    .    T    #    #    #    shed
      sty  .    #    #    #    .    D2←
      B1→  .    #    .    T    .    -
      -    #    #    .    .    .    B2←
      -    .    .    .    .    .    A0←
      -    -    C4↑  -    A0↑  -    -
      """,
  },
  Chapter {
    title: "Sidelong Glances",
    charge: "Nobody was spying on the widow’s garden. They all just happened to be looking sideways.",
    lesson: "Some witnesses look along a diagonal. Point at a witness to light up their view, or at a plot to see who’s watching it.",
    epilogue: "The widow bakes the pig an apology pie, and plants a taller hedge.",
    sketch: """
      C4↘  C0↓  -    D3↘  -    -    -
      -    .    .    .    #    #    -
      -    .    #    T    .    #    B1←
      A0↗  .    #    #    #    #    shed
      sty  .    T    .    #    .    C1↖
      -    .    .    .    .    .    D0←
      -    B2↗  B3↗  A0↗  A4↑  -    -
      """,
  },
  Chapter {
    title: "By Lantern Light",
    charge: "The bell-ringers were walking home from the inn, and are nearly sure of what they saw.",
    lesson: "A lantern lights the nearest plots, three across and two deep. Trees don’t block its light.",
    epilogue: "The pig pleads that it was dark. It’s fined two turnips, and asks for time to pay.",
    sketch: """
      B3↘  -    sty  D0↘  -    B4↙  -
      D5*  #    #    T    .    .    A0←
      -    #    #    #    .    .    -
      A2↘  #    #    #    #    #    -
      C2*  #    T    #    .    .    A2*
      -    .    .    #    .    .    -
      -    -    shed C2*  C1↑  B0*  -
      """,
  },
  Chapter {
    title: "The Eve of the Show",
    charge: "The prize drumheads were flattened on the night before the judging. Feelings are running high.",
    lesson: "Nobody is ever out by more than one. So if a witness says 1 and you’ve shaded 2, the rest of that view was spared.",
    epilogue: "The goat is disqualified from the show. The pig takes second prize, for Best Demeanor.",
    sketch: """
      -    -    sty  E4↓  -    A4↙  -    -
      D4→  .    .    #    #    #    #    shed
      E2*  .    T    #    T    .    #    -
      B5→  #    #    #    #    #    T    -
      C2→  .    #    .    #    .    .    -
      A4*  #    #    .    #    .    .    C0*
      -    .    #    T    .    .    .    B1*
      A3↗  D4↗  C5↑  -    E3↑  B2↖  D1↑  -
      """,
  },
  Chapter {
    title: "Four Large Families",
    charge: "The allotments are in ruins, and everyone has brought their relations to say so.",
    lesson: "When all but one of a household are reliable, the last must be mistaken.",
    epilogue: "The pig is sentenced to dig over the allotments, and has never been happier.",
    sketch: """
      -    C5↘  D0*  B3*  D4*  B5*  A3*  -
      -    .    .    .    #    .    #    -
      -    .    T    #    #    #    #    B5←
      shed .    .    #    #    #    T    -
      C1*  .    .    .    T    #    .    A4*
      C2↗  .    #    #    #    #    #    B5←
      C2↗  .    .    .    T    .    #    sty
      -    D0↑  A1↑  -    A0↖  -    D1↖  -
      """,
  },
  Chapter {
    title: "The Doctor’s Doubts",
    charge: "The doctor prescribes cabbage for everything, so the whole village had a motive.",
    lesson: "If you’re stuck, cross-examine. Call an unmarked witness, press Suppose reliable or Suppose mistaken, and follow it for a few steps in pencil. If that breaks a rule, Conclude that they’re the opposite. If not, Withdraw the pencil or Keep it.",
    epilogue: "The pig is found guilty, and carried through the street by grateful patients.",
    sketch: """
      -    D1*  B1↘  A3*  -    B3↓  -
      -    .    .    .    .    #    A3*
      C0*  T    #    #    #    #    E5←
      -    .    .    .    #    .    B6*
      sty  #    #    #    #    #    -
      -    #    .    .    .    T    C2*
      E4↗  A3↑  D3*  shed -    -    -
      """,
  },
  Chapter {
    title: "The Sauerkraut Affair",
    charge: "A year’s sauerkraut has been pressed early, and without a barrel.",
    lesson: "Witnesses who say 0, or who count nearly all that they see, are the best ones to cross-examine.",
    epilogue: "The goat smells strongly of caraway, and declines to comment.",
    sketch: """
      -    C3↘  shed -    -    E2↓  D3↙  -
      F3*  #    #    T    .    .    T    C0↙
      D4↘  #    #    #    #    #    .    A5←
      B6*  #    T    .    #    .    .    -
      B3→  #    #    #    .    .    .    B0*
      F3*  #    T    #    .    .    .    A2↖
      sty  .    .    #    .    .    .    -
      -    -    C3*  E4↑  A2↑  D0*  -    -
      """,
  },
  Chapter {
    title: "The Squire’s Acre",
    charge: "The squire wants bacon. The court reminds him that there has to be a trial first.",
    lesson: "This garden is large, but plain steps will finish it. Take one household at a time.",
    epilogue: "The pig did it, but the squire’s daughter has put a ribbon on it. The sentence is one bath.",
    sketch: """
      -    F4↘  -    -    -    F1*  G1*  B1*  -
      G0→  .    .    .    .    .    .    .    -
      E4*  T    #    #    .    #    T    .    E0*
      G6*  #    #    T    .    #    .    .    A1←
      sty  #    #    #    #    #    #    .    -
      -    #    .    .    #    .    #    .    F0↖
      C1*  T    .    .    .    #    #    #    A3←
      B0*  .    .    T    #    #    .    .    shed
      -    C1↗  E3↑  A4↗  D3↑  B4*  D3↖  D0↑  C2↖
      """,
  },
  Chapter {
    title: "Harvest Home",
    charge: "The whole village was at the supper, and yet the whole village saw it happen.",
    lesson: "Compare witnesses whose views overlap. If one count is high and the other low, try believing each in turn.",
    epilogue: "The pig gets the seat of honor at the second sitting. The goat does the washing up.",
    sketch: """
      -    F2↘  C0↓  C0↓  C0*  B4↓  E2*  A1↓  -
      -    .    .    .    .    .    #    .    E2*
      E1*  T    .    .    .    .    #    .    sty
      B0*  .    .    .    #    #    #    #    -
      F3*  T    .    T    #    .    #    #    shed
      A6→  #    #    #    #    #    #    .    -
      -    .    T    .    #    #    .    T    D3*
      -    .    #    #    #    #    #    #    B6←
      -    A1↑  D6↗  C4↗  B6↑  D2↖  F6↑  A3↖  -
      """,
  },
  Chapter {
    title: "The Crown v. Pig",
    charge: "The Queen’s own cabbages have fallen. Eight households have come to see justice done.",
    lesson: "Nobody here counts more than they can see, so you’ll have to open with a cross-examination.",
    epilogue: "The pig receives a royal pardon and a cabbage a day for life. The goat has already eaten the warrant.",
    sketch: """
      E2↘  shed H5*  B7↓  D5*  sty  A5↓  G1↙  -
      -    #    #    #    #    .    .    T    -
      -    T    .    #    #    #    #    #    C3*
      B3*  .    #    #    .    .    #    .    B3←
      C0↘  #    #    #    .    T    #    .    A3*
      F3*  .    T    #    #    .    #    .    -
      F0*  .    .    #    .    .    T    .    H3↖
      E1→  .    .    .    .    .    .    .    E0*
      -    D1↑  A1*  -    G1*  F0*  D1*  C4↖  -
      """,
  },
]

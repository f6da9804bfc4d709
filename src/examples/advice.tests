// Worked examples of the advice that follows a reply.
import server/scenarios
import ../main { last_page, transcript }

test "a silent reply says what's lacking today, and then what the next visit will need"
    with scenarios {
  expect last_page(["", "weather"], seed: 35) == """
    You ask about the weather. The lichen strains, but no sound comes. It lacks
    an R.
    To answer this in 1962, it will need a W. W lies bare in D2, B3, F3 and E6.
    """
  expect last_page(["", "town"], seed: 7) == """
    You ask about the town. The lichen strains, but no sound comes. It lacks a
    G.
    To answer this in 1962, it will need a G. G lies bare in B1, C4, D5 and F6.
    """
}

test "watering where the narrator says breaks the silence at the next visit" with scenarios {
  advice = transcript(["", "weather"], seed: 2)
  expect advice.contains("no sound comes. It lacks a G.")

  places = advice.cut_text("lies bare in ").1 else panic("it names no place")
  printed = transcript(["", "water {places[..2]}", "wait", "weather"], seed: 2)
  expect not printed.contains("no sound comes")
}

test "a lichen that will have something to say is told how to say more" with scenarios {
  expect last_page(["", "water D2", "wait", "weather"], seed: 35) == """
    You ask about the weather. With enormous effort, the lichen speaks of the
    sky.
        "wet."
    In 1972 it could say more if it gained an N. N lies bare in A1, C2, E2, D3,
    B4, E4 and elsewhere.
    """
}

test "advice about itself reckons on a watering, and on my age at the next visit" with scenarios {
  expect last_page(["", "you"], seed: 7) == """
    You ask how it is. The lichen strains, but no sound comes. It lacks an O.
    To answer this in 1962, it will need an A. A lies bare in B1, E2, B3, C3,
    D4, E4 and elsewhere.
    """
  expect last_page(["", "you"], seed: 5) == """
    You ask how it is. The lichen strains, but no sound comes. It lacks a K.
    In 1962 it could say more if it gained an A, an S and a T. A lies bare in
    B1, E2, B3, C3, D4, E4 and elsewhere. S lies bare in A2, F2, B6, D6, A7 and
    E7. T lies bare in B1, E1, A2, C3, B4, D4 and elsewhere.
    """
  expect last_page(["Tom", "you"], seed: 5) == """
    You ask how it is. The lichen strains, but no sound comes. It lacks an H.
    To answer this in 1962, it will need another O. It already covers every O.
    """
}

test "there's advice for the last visit, and none at it" with scenarios {
  expect last_page(["", "wait\n".repeat(8), "town"], seed: 5) == """
    You ask about the town. As if it had been saving this up, the lichen speaks
    of the mill, the townsfolk and the dead.
        "babies dream where the furnace stood. they stay. not forgotten."
    In 2042 it could say more if it gained another E and another L. E lies bare
    in F1, D2, E4, F4, D5, E5 and elsewhere. L lies bare in E3 and F7.
    """
  expect last_page(["", "wait\n".repeat(9), "town"], seed: 5) == """
    You ask about the town. As if it had been saving this up, the lichen speaks
    of the mill, the townsfolk and the dead.
        "the mill wears green. the young take root here now. the dead rest at
        last."
    """
}

test "there's no advice if the plaque has nothing that would help" with scenarios {
  // It can't spell "raw" in 2012, but has all the letters for the rain of 2022.
  expect last_page(["Rain", "wait\n".repeat(6), "weather"]).ends_with("It lacks\na W.")
}

test "the narrator says where to find what will be needed" with scenarios {
  printed = transcript(["Ow", "scrub c1 d1", "weather", "find z"])
  expect printed.contains("It lacks an O and a W. To answer this in 1962,")
  expect printed.contains("it will need an O and a W. O lies bare in C1. W lies bare in D1.")
  expect printed.ends_with("The plaque has no Z.")
}

test "the advice tells a letter that I've watered from those that lie bare" with scenarios {
  expect last_page(["", "water B1", "weather"], seed: 7) == """
    You ask about the weather. The lichen strains, but no sound comes. It lacks
    a G.
    To answer this in 1962, it will need a G. G is already watered in B1. G lies
    bare in C4, D5 and F6.
    """
}

test "the narrator says when the plaque has too few of a needed letter" with scenarios {
  typed = "Tom\nwait\nwait\nwait\nscrub C1 D1"
  expect last_page([typed, "look"]).ends_with("It covers no letters.")
  expect last_page([typed, "weather"]) == """
    You ask about the weather. The lichen strains, but no sound comes. It lacks
    2 M's.
    To answer this in 1992, it will need 2 M's. M lies bare in D1. But the
    plaque has only 1 M.
    """
  expect last_page([typed, "water D1", "weather"]) == """
    You ask about the weather. The lichen strains, but no sound comes. It lacks
    2 M's.
    To answer this in 1992, it will need 2 M's. M is already watered in D1. But
    the plaque has only 1 M.
    """
}

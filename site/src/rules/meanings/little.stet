// What each thing means from four to seven, when anything might be alive.
import ../meaning { Meaning }
import ../things { Thing }

pub fn meaning_of(thing: Thing) -> Meaning {
  match thing {
    :fiddle => Meaning {
      interest: :music,
      story: """
        I sawed at the [fiddle] until it made a noise like a gate. Once, by accident, it made a
        note. I spent the rest of the year looking for that note.
        """,
      echo: "I was sure it had gone into the [radio].",
    }
    :seeds => Meaning {
      interest: :nature,
      story: """
        I buried the [seeds] whole, so that the beans could see the picture and know what to do.
        One of them did.
        """,
      echo: "I timed it with the [clock], and it was very slow.",
    }
    :letters => Meaning {
      interest: :faraway,
      story: """
        The [letters] were just scribble, but oh, the stamps: a moose, a lighthouse, a boat. I was
        the postman all winter. You signed for each one with a funny look.
        """,
      echo: "I delivered one to the [shell], who never got any.",
    }
    :photograph => Meaning {
      interest: :family,
      story: """
        You said the scowling child in the [photograph] was you. I explained, kindly, that it
        couldn't be, because then who was looking after me?
        """,
      echo: "It had no colors, so I offered it my [paints].",
    }
    :recipes => Meaning {
      interest: :family,
      story: """
        I dealt out the cards in the [recipes] and you had to cook whichever won. The stickiest
        ones, you said, were the ones your mother loved best.
        """,
      echo: "I filed the [seeds] under Soup.",
    }
    :atlas => Meaning {
      interest: :faraway,
      story: """
        I found our town in the [atlas], and it was smaller than a crumb. I packed a sock and a
        biscuit, and got as far as the gate.
        """,
      echo: "I took the [telescope], in case of land.",
    }
    :telescope => Meaning {
      interest: :stories,
      story: """
        Whoever held the [telescope] was captain. The stairs were the rigging, the rug was a
        whale, and you walked the plank most evenings before supper.
        """,
      echo: "The treasure was buried in the [recipes].",
    }
    :shell => Meaning {
      interest: :music,
      story: """
        The [shell] was singing, very quietly, one long note. I learned to hum it. I tried
        sneaking up, but I never caught it breathing in.
        """,
      echo: "I held it against the [fiddle] so that they could talk.",
    }
    :radio => Meaning {
      interest: :making,
      story: """
        Obviously there were tiny people in the [radio]. I pushed toast through the slots for
        them, and watched closely while you took the back off.
        """,
      echo: "I assumed they had cousins in the [clock].",
    }
    :toolbox => Meaning {
      interest: :making,
      story: """
        With the [toolbox] I nailed one piece of wood to another piece of wood, and both to the
        floor. It was an airplane. It's still there.
        """,
      echo: "I did its windows with the [paints].",
    }
    :clock => Meaning {
      interest: :family,
      story: """
        I worked out that the [clock] was what brought you home from work. So I pushed its hands
        round to six, and went and waited by the door.
        """,
      echo: "I put the [tales] ready on the mat.",
    }
    :paints => Meaning {
      interest: :nature,
      story: """
        I used the [paints] to number the snails, so I'd know if the same ones came back. Seven
        always did. I loved Seven.
        """,
      echo: "I showed him the [shell], to give him something to aim for.",
    }
    :tales => Meaning {
      interest: :stories,
      story: """
        I took the [tales] for news. I left crumbs all the way to school, and looked hard at the
        teeth of any old lady who was nice to me.
        """,
      echo: "I searched the [atlas] for Far Far Away.",
    }
    :matches => Meaning {
      interest: :making,
      story: """
        I struck one of the [matches], and there was a small, live, golden thing that I had made.
        Then it bit me. I wanted to know where it had been before.
        """,
      echo: "It wasn't anywhere in the [toolbox].",
    }
  }
}

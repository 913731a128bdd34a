// What each lesson is called, and what its note says.
import ./rules/lessons { Topic }

pub data Script { title: Text, tip: Text, note: Text, reply: Text }

pub table script_for(topic: Topic) -> Script {
  :line         => Script {
    title: "The Straight Line",
    tip: "A thrown note copies Miss Tangent’s chalk. While she rules a line, it sails straight.",
    note: "Is it just me, or did this note copy the chalk?",
    reply: "It’s not just you. Send another. For science.",
  }
  :circle       => Script {
    title: "The Circle",
    tip: "Prudence tells on any note that enters her red circle. Aim wide, and let the curve bring it back.",
    note: "Prudence has moved her desk exactly halfway between us.",
    reply: "She measured. I saw her. She brought her own ruler from home.",
  }
  :triangle     => Script {
    title: "The Triangle",
    tip: "One square on the board is one tile on the floor. Count the squares that are left before the corner.",
    note: "I’m starting a secret club. Rule one: we meet at the corner.",
    reply: "Which corner? (Don’t say “the right one.”)",
  }
  :square       => Script {
    title: "The Square",
    tip: "Mina’s too far for one throw, so go by way of Otto. From now on, the dots only show the start of the flight.",
    note: "Club business. OTTO, DO NOT READ THIS. Should we let Otto join?",
    reply: "Someone has already ticked “yes.” In jam.",
  }
  :wave         => Script {
    title: "The Wave",
    tip: "Prudence has a deputy now. Swing under one tattletale and over the other.",
    note: "Juno, want to join our club? The secret sine is a wave.",
    reply: "I’ll join, but only cos you asked.",
  }
  :battlements  => Script {
    title: "The Battlements",
    tip: "Some corners turn left and some turn right. Only one of these towers is tall enough.",
    note: "Felix, you sit near her. What does Prudence write in that little book?",
    reply: "Every note we’ve thrown, with diagrams. They’re really good diagrams.",
  }
  :spiral       => Script {
    title: "The Spiral",
    tip: "Let go early for a tight curl, or late for a wide sweep. You’ll need one of each.",
    note: "Can you get a look at the last page of the little book?",
    reply: "It’s a list of who’s been sent a note. Her own name’s at the bottom, with a 0.",
  }
  :star         => Script {
    title: "The Star",
    tip: "Each point is a hairpin bend. Throw the note away from Mina, and trust it to come back.",
    note: "Did you know nobody has ever passed Prudence a note?",
    reply: "Well, she’d tell. …Oh. Do you think that’s why she tells?",
  }
  :figure_eight => Script {
    title: "The Figure Eight",
    tip: "The chalk curls one way and then the other. Borrow the piece that crosses the middle.",
    note: "Emergency club vote: one more member. You won’t like it.",
    reply: "I’ve gone round and round on it, and I keep ending up at yes.",
  }
  :loops        => Script {
    title: "The Loop-the-Loop",
    tip: "The loop is big enough to go right round Prudence. Let go just before the first swoop levels out.",
    note: "Otto, we need one more badge. Best handwriting. No jam.",
    reply: "Done. Hardly any jam.",
  }
  :dotted_line  => Script {
    title: "The Dreadful Dotted Line",
    tip: "The note drops at every gap. Sit tight through the dots, and hop from desk to desk on the long dashes.",
    note: "Ev - ery - one - sign - the - in - vi - ta - tion.",
    reply: "Signed, on the dotted line. I never want to see one again.",
  }
  :heart        => Script {
    title: "The Heart",
    tip: "One last note, and this time it’s for Prudence. Her deputies haven’t been told.",
    note: "Dear Prudence, our club needs someone who notices everything. Will you join? ☐ Yes ☐ No",
    reply: "☑ Yes. Passing notes is against the rules. Please send more.",
  }
}

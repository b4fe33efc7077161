// The villagers' letters. Each one's `terms` say in words what rules/requests.stet says exactly,
// and letters.tests reads them back to check that they agree.
import ./rules/requests { Request }

pub data Letter { title: Text, plea: Text, from: Text, terms: Text, hint: Text, thanks: Text }

pub fn letter(request: Request) -> Letter {
  match request {
    :seven => Letter {
      title: "Seven o'clock",
      plea: "The church clock has stopped again, and half the village is late for supper. Would you ring the hour by hand?",
      from: "Mr. Aldous, the sexton",
      terms: "Exactly seven strokes in all, from any bells.",
      hint: "Ring once, and see how many strokes each bell gives. A lower bell usually gives fewer, and at 0° it stays out of it.",
      thanks: "Seven on the dot. The soup is saved.",
    }
    :knocks => Letter {
      title: "Knock, knock",
      plea: "My apprentice sleeps through any ordinary bell. He only ever wakes for a knock at the door.",
      from: "Hetty Crumb, the baker",
      terms: "Three or more double knocks, where one bell strikes again within 0.4 seconds.",
      hint: "A short clapper in a high bell bounces, and comes straight back.",
      thanks: "He's up, and he's answered the door three times.",
    }
    :steady => Letter {
      title: "Fog on the river",
      plea: "I can't see my own oars. Give me the big bell, good and regular, and I'll row toward it.",
      from: "Old Tam, the ferryman",
      terms: "Eight or more strokes from the Tenor alone. The gaps between them may differ by 0.3 seconds at most.",
      hint: "A long clapper lags behind its bell, and is caught once on each swing.",
      thanks: "Ashore, and dry from the knees up.",
    }
    :hush => Letter {
      title: "The baby's asleep",
      plea: "I know that the bells have to be swung, or the bearings seize. But it took me three hours to get her down.",
      from: "Nell Fairweather",
      terms: "Not one stroke, though every bell starts at 90° or higher.",
      hint: "Between too short and too long, there's a clapper that keeps time with its bell. Stay at 90°, and follow each bell's count downhill.",
      thanks: "Three tons of bronze, and she never stirred.",
    }
    :duet => Letter {
      title: "Taking turns",
      plea: "My brother and I have argued for forty years, and always both at once. Do show him how it's done.",
      from: "Miss Augusta Pym",
      terms: "Two bells alternate from start to finish, for six strokes or more, at least 0.1 seconds apart.",
      hint: "Try the Treble and the Tenor at about 80° or 90°, with short clappers. Their counts have to be within one of each other.",
      thanks: "He let me finish a sentence. I hardly knew what to say.",
    }
    :noon => Letter {
      title: "Fair shares",
      plea: "We ring twelve at noon, and the class is learning division. No remainders, please.",
      from: "Mrs. Okafor, the teacher",
      terms: "Exactly four strokes from each of the three bells.",
      hint: "The bells don't affect each other. Once one gives four, leave it be.",
      thanks: "Full marks, and you showed your working.",
    }
    :gentle => Letter {
      title: "Telling the bees",
      plea: "There's news in the family, and the hives must be told. Softly, or they'll swarm.",
      from: "Brother Anselm, the beekeeper",
      terms: "Six or more strokes, and none with a loudness over 20.",
      hint: "At about 40°, a longish clapper only just reaches the rim. Share the strokes between bells.",
      thanks: "They took it very well.",
    }
    :ghost => Letter {
      title: "The ghost in the tower",
      plea: "A haunting is good for trade. Let them think that it's all over, and then let it toll again.",
      from: "Jory, at the Three Tuns",
      terms: "A silence of five seconds or more between one stroke and the next. No bell may wait, so every Wait stays at 0.",
      hint: "Take one bell to the very top, with a clapper a little longer than its silent one.",
      thanks: "Four pints dropped, and not a room free until spring.",
    }
    :wedding => Letter {
      title: "Wedding rounds",
      plea: "We're to be married on Saturday. All we want is the bells from highest to lowest, once for each of us.",
      from: "Rosa and Wil",
      terms: "Treble, Middle, Tenor, twice over and nothing more, at least 0.1 seconds apart.",
      hint: "Find two strokes for each bell, with short clappers at about 60° or 70°. A shorter clapper speaks sooner.",
      thanks: "Everybody cried, even the sexton. There's cake on the stairs.",
    }
    :angelus => Letter {
      title: "The Angelus",
      plea: "The sisters in the far field stop their hoeing for it. Do leave us time for a prayer between the bells.",
      from: "Sister Bride, at the priory",
      terms: "Three from the Treble, then three from the Middle, then three from the Tenor, and nothing more. Leave at least 1.5 seconds between one bell's last and the next bell's first.",
      hint: "Ring once for the pencil marks, and then move them along with the waits. If six seconds isn't enough, find a Tenor that speaks later.",
      thanks: "Every hoe stopped, and even the goat looked thoughtful.",
    }
    :firing => Letter {
      title: "Firing the bells",
      plea: "It's twins! I'd fire a salute for each, but they've taken my cannon away. Can you make the bells go off together?",
      from: "Colonel Bagshot, retired",
      terms: "Six strokes, in two volleys of three. Each volley has all three bells in any order, and takes 0.1 seconds at most from first to last.",
      hint: "Find two strokes for each bell that are 0.7 or 0.8 seconds apart, at about 60° or 70°. Then line up their pencil marks with the waits.",
      thanks: "Capital! Two slates off the roof, and both babies saluted.",
    }
    :back_rounds => Letter {
      title: "Back rounds",
      plea: "Bells rung backward are the old alarm for a fire. There isn't one, but the brigade could do with the practice.",
      from: "Dot Ember, the fire warden",
      terms: "Tenor, Middle, Treble, three times over and nothing more, each stroke at least 0.2 seconds after the one before.",
      hint: "Find three evenly spaced strokes for each bell, at about 90° or 100°. Let the Tenor go first, and make the Treble wait longest.",
      thanks: "Out in four minutes, and one of them brought a bucket.",
    }
  }
}

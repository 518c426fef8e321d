// The essays of the sample class. They and their writers are made up.
import ../rules/scale { Grade }

pub data Script {
  student: Text = "",
  known_grade: Grade? = none,
  strength: F64,  // In grades, as the simulated tutors see it.
  is_a_matter_of_taste: Bool = false,
  text: Text,
}

pub const task = "Some people say that city centers should be closed to cars. Do you agree?"

pub const all: List<Script> = [
  Script {
    student: "Mateo Rojas",
    strength: 4.6,
    text: """
      In my opinion closing the center is a good idea, but it has some problems. The good thing is
      that the air will be more clean and people can walk without danger. Also the tourists like
      quiet streets.

      On the other hand, my uncle has a furniture shop in the center and his customers can't carry a
      sofa in the bus. He is worried that they will go to the big shopping mall.

      To sum up, I think the city should close the center only at weekends and see what happens.

      Mateo Rojas
      """,
  },
  Script {
    known_grade: 2,
    strength: 2.0,
    text: """
      I think cars is bad for the city. In my city there are many cars and many noise. I go to
      school by bus. The bus is slow because the cars.

      I like walk in the center with my friends. We eat ice cream and look the shops. If there is no
      cars, it is more nice and children can play. So I agree.
      """,
  },
  Script {
    student: "Hana Novak",
    strength: 10.4,
    text: """
      We tend to speak of traffic as we do of weather, as though it simply befell us. Yet every lane
      and parking bay records a decision about whom the street is for, and decisions can be
      revisited.

      The strongest objection to a ban is not inconvenience but injustice: those priced out to the
      suburbs are precisely those with no alternative to driving. That, however, is an argument
      about sequence rather than principle. Build the tram first; then close the road. Few cities
      that have done so have ever asked for their traffic back.
      """,
  },
  Script {
    student: "Yusuf Demir",
    strength: 5.6,
    is_a_matter_of_taste: true,
    text: """
      When I was small my street had a voice. Mans selling bread, womans calling from the windows, a
      football hitting always the same wall. Then came the cars and ate it.

      People say, without cars the center will die. But I ask: is it alive now? A river of metal is
      not a life. My grandmother tells me, Yusuf, a city is a table, everybody must to have a chair.
      Today the cars has took all the chairs and they even don't eat.

      Close the road. Let the street remember how to speak.
      """,
  },
  Script {
    known_grade: 6,
    strength: 6.0,
    text: """
      There is no doubt that traffic has become one of the most serious problems in modern cities.
      Banning cars from the center would reduce pollution and encourage people to take more
      exercise.

      However, not everyone is able to walk or cycle. Elderly and disabled people often depend on
      cars, and shops need to receive deliveries. In addition, public transport is not always
      reliable.

      In conclusion, I support a ban as long as exceptions are made for those who really need them
      and the bus service is improved first.
      """,
  },
  Script {
    student: "Linh Tran",
    strength: 3.2,
    text: """
      I agree with this idea because the cars make a lot of smoke and it is not good for health.
      Last year my little brother was sick and the doctor said it is because of the air.

      If the center is closed, people will use bicycle or bus. It is cheap and it is good exercise.
      But when it rains is difficult. I think the government must make more buses. Then everybody
      will be happy.
      """,
  },
  Script {
    student: "Amara Okafor",
    strength: 7.2,
    text: """
      Shopkeepers are usually the first to protest when a street is closed to traffic, and often the
      first to benefit. Pedestrians, unlike drivers, have time to look in windows.

      Admittedly, a ban can simply push congestion into the surrounding neighborhoods, which tend to
      be poorer. This is why it should be combined with cheap, frequent public transport and parking
      on the outskirts.

      On balance, I am convinced that the advantages outweigh the drawbacks, provided that residents
      are consulted rather than merely informed.
      """,
  },
  Script {
    known_grade: 4,
    strength: 4.0,
    text: """
      Nowadays there is too much traffic in the cities, so some people want to close the center to
      cars. I agree with them for two reasons.

      First, cars cause pollution and this is bad for our health. Second, the streets will be safer
      for children and old people. In my town they closed the main square two years ago and now
      there are a lot of cafés.

      Some drivers will be angry, but I think they can take the train. For these reasons I think it
      is a good idea.
      """,
  },
  Script {
    student: "Pavel Orlov",
    strength: 0.2,
    text: """
      My name is Pavel. I like car. My father have car, is red and very fast. We go to center in
      Saturday for shop.

      Bus is no good. Many people and I wait long time. No car is big problem. I am not agree. Thank
      you.
      """,
  },
  Script {
    student: "Giulia Ferraro",
    strength: 6.2,
    text: """
      I live in a town whose streets were designed for horses, so I can see every day the damage
      that cars do. The old buildings are turning black, and it takes half an hour to drive a
      distance you could walk in ten minutes.

      Some people argue that a ban would limit their freedom. Although I understand this point of
      view, I believe that breathing clean air is a freedom too.

      Therefore I would close the center, except for ambulances, taxis and the people who live
      there.
      """,
  },
  Script {
    student: "Kenji Sato",
    strength: 5.2,
    text: """
      I don't completely agree with closing city centers. It is true that cars are noisy and produce
      a lot of pollution, but many people have no choice. For example, my mother is a nurse and she
      finishes work at midnight, when there are no trains.

      Instead of a ban, I would suggest to make drivers pay a tax during the busy hours. The money
      could be used for improving the trains. In this way the traffic would decrease and nobody
      would lose their job.
      """,
  },
  Script {
    known_grade: 8,
    strength: 8.0,
    text: """
      Few urban policies provoke as much resistance beforehand, or as little regret afterward, as
      removing cars from the center. Air quality improves almost overnight, and space once given
      over to parking can be reclaimed for markets, trees and play.

      It would be naive, though, to pretend that there are no losers. Tradespeople and those with
      limited mobility rely on access, and any scheme that ignores them deserves to fail. With
      sensible exemptions, however, the case for a ban seems to me compelling.
      """,
  },
  Script {
    student: "Fatima Haddad",
    strength: 4.0,
    text: """
      Many cities have a big problem with the traffic. Every morning I spend one hour in the car for
      arrive to my university, and after that I can't find a parking.

      If the center was only for people, we can relax and enjoy the old streets. But in my country
      the summer is very hot and nobody wants to walk. So I think first we need a metro with air
      conditioning, and then we can close the center.
      """,
  },
  Script {
    student: "Lukas Brandt",
    strength: 6.6,
    text: """
      Whether cars should be banned depends, in my view, on the size of the city. In a capital with
      a dense metro network, driving into the center is mostly a habit, and habits can be changed.

      In a small town the situation is quite different. If customers from the villages are not
      allowed to park, they will order online instead, and the result will be clean air in empty
      streets.

      For this reason each town should be free to decide for itself, ideally after a trial period.
      """,
  },
]

// The gentlest trench: a bank that was raised twice, and one channel.
import ./authoring { Dossier, clip, find, retimed }
import ../rules/accounts { Account }
import ../rules/clips { Clip }

pub fn dossier() -> Dossier {
  true_clips: List<Clip> = [
    clip(:silt(:marsh_clay), (720, 850), (0, 1200), (24_000, 1350)),
    clip(:bank(:first_bank), (870, 900), (17_000, 3000), (18_500, 3000)),
    clip(:silt(:gray_silt), (910, 1130), (0, 2250), (17_000, 2200)),
    clip(:channel, (1160, 1180), (5500, 800), (7000, 800), name: "Feeder channel is dug"),
    clip(:silt(:channel_sand), (1190, 1280), (2800, 2500), (9600, 2500)),
    clip(:bank(:second_bank), (1300, 1330), (16_500, 4000), (19_500, 4000)),
    clip(:wear, (1400, 1490), (13_000, 2600), (19_000, 3750), name: "Waves wear the bank"),
    clip(:silt(:brown_silt), (1500, 1680), (0, 3200), (17_000, 3200)),
  ]

  Dossier {
    true_clips,
    finds: [
      find("Turquoise jar sherd", 780, :marsh_clay, (2400, 850)),
      find("Changsha bowl", 830, :first_bank, (18_000, 2200)),
      find("Chola copper coin", 1050, :gray_silt, (9700, 1850)),
      find("Celadon dish", 1220, :channel_sand, (6200, 1700)),
      find("Dambadeniya coin", 1270, :second_bank, (15_100, 2600)),
      find("Clay tobacco pipe", 1610, :brown_silt, (11_500, 2800)),
    ],
    accounts: [chronicle(true_clips), one_king(true_clips), early_channel(true_clips)],
  }
}

fn chronicle(clips: [Clip]) -> Account {
  Account {
    title: "The temple chronicle",
    argument: "The monks wrote that all the great works were finished by 1100, and that the reservoir was left to the silt soon after.",
    clips: retimed(clips, [
      (720, 820), (830, 860), (860, 990), (990, 1010), (1010, 1070), (1070, 1100), (1100, 1180),
      (1180, 1500),
    ]),
  }
}

fn one_king(clips: [Clip]) -> Account {
  Account {
    title: "One great king",
    argument: "Both banks were raised in a single reign, before the reservoir was ever filled.",
    clips: retimed(clips, [
      (720, 850), (860, 890), (930, 1130), (1160, 1180), (1190, 1280), (890, 920), (1400, 1490),
      (1500, 1680),
    ]),
  }
}

fn early_channel(clips: [Clip]) -> Account {
  Account {
    title: "The builders’ drain",
    argument: "The channel drained the marsh for the first builders, and was choked with sand before the reservoir held water.",
    clips: retimed(clips, [
      (720, 830), (870, 900), (990, 1250), (840, 860), (870, 980), (1300, 1330), (1400, 1490),
      (1500, 1680),
    ]),
  }
}

// Two channels, of which one cuts the other, with a lost land surface between them.
import ./authoring { Dossier, clip, find, retimed }
import ../rules/accounts { Account }
import ../rules/clips { Clip }

pub fn dossier() -> Dossier {
  true_clips: List<Clip> = [
    clip(:silt(:marsh_clay), (710, 820), (0, 1450), (24_000, 1250)),
    clip(:silt(:green_silt), (840, 1000), (0, 2500), (24_000, 2500)),
    clip(:channel, (1010, 1030), (6500, 750), (8500, 750), name: "West channel is dug"),
    clip(:silt(:flood_gravel), (1040, 1100), (4000, 2400), (11_000, 2400)),
    clip(:wear, (1130, 1190), (0, 2100), (24_000, 2200), name: "Drought strips the bed"),
    clip(:bank(:causeway), (1200, 1230), (19_500, 3900), (21_500, 3900)),
    clip(:silt(:lotus_peat), (1240, 1380), (0, 2800), (20_000, 2800)),
    clip(:channel, (1400, 1420), (10_800, 1000), (12_300, 1000), name: "East channel is dug"),
    clip(:silt(:channel_sand), (1430, 1520), (7800, 3050), (15_200, 3050)),
    clip(:silt(:brown_silt), (1540, 1690), (0, 3500), (20_000, 3500)),
  ]

  Dossier {
    true_clips,
    finds: [
      find("Lead Lakshmi plaque", 740, :marsh_clay, (2500, 1000)),
      find("Yue ware bowl", 930, :green_silt, (16_000, 1800)),
      find("Song cash coin", 1070, :flood_gravel, (7200, 1400)),
      find("Queen Lilavati coin", 1197, :causeway, (20_500, 3000)),
      find("Bronze lamp", 1320, :lotus_peat, (3500, 2500)),
      find("Blue and white cup", 1470, :channel_sand, (11_700, 2000)),
      find("Portuguese tanga", 1640, :brown_silt, (5500, 3200)),
    ],
    accounts: [twin_channels(true_clips), never_dry(true_clips), late_causeway(true_clips)],
  }
}

fn twin_channels(clips: [Clip]) -> Account {
  Account {
    title: "East before west",
    argument: "The east channel was the first sluice. The west one replaced it when it filled with sand.",
    clips: retimed(clips, [
      (710, 820), (840, 1000), (1120, 1140), (1140, 1190), (1190, 1240), (1240, 1270), (1280, 1500),
      (1010, 1030), (1040, 1110), (1540, 1690),
    ]),
  }
}

fn never_dry(clips: [Clip]) -> Account {
  Account {
    title: "It never ran dry",
    argument: "There was no drought and no lost ground. Lotus grew straight on top of the green silt.",
    clips: retimed(clips, [
      (710, 820), (840, 1000), (1010, 1030), (1040, 1100), none, (1200, 1230), (1240, 1380),
      (1400, 1420), (1430, 1520), (1540, 1690),
    ]),
  }
}

fn late_causeway(clips: [Clip]) -> Account {
  Account {
    title: "A pilgrims’ shortcut",
    argument: "The causeway is an afterthought, built of old temple bricks across a pond that was already thick with lotus.",
    clips: retimed(clips, [
      (710, 820), (840, 980), (980, 1000), (1000, 1040), (1040, 1060), (1450, 1480), (1060, 1280),
      (1280, 1300), (1300, 1420), (1540, 1690),
    ]),
  }
}

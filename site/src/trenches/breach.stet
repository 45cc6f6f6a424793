// A bank that burst and was patched, and then wore down while the reservoir went on silting.
import ./authoring { Dossier, clip, find, retimed }
import ../rules/accounts { Account }
import ../rules/clips { Clip }

pub fn dossier() -> Dossier {
  true_clips: List<Clip> = [
    clip(:silt(:marsh_clay), (710, 800), (0, 1050), (24_000, 1200)),
    clip(:bank(:first_bank), (820, 860), (9800, 3600), (15_500, 3600)),
    clip(:silt(:green_silt), (870, 1080), (0, 2100), (8500, 2100)),
    clip(:channel, (1100, 1110), (13_000, 700), (20_000, 700), name: "Flood tears the bank"),
    clip(:silt(:flood_gravel), (1110, 1150), (11_000, 1700), (24_000, 1750)),
    clip(:silt(:lotus_peat), (1160, 1290), (11_000, 2300), (24_000, 2350)),
    clip(:bank(:repair_clay), (1310, 1340), (11_500, 4300), (15_500, 4300)),
    clip(:silt(:gray_silt), (1350, 1560), (0, 2900), (8500, 2900)),
    clip(:wear, (1440, 1560), (7000, 3300), (18_000, 3450), name: "Monsoons lower the crest"),
    clip(:channel, (1570, 1590), (2200, 1550), (2900, 1550), name: "Farmers cut a ditch"),
    clip(:silt(:brown_silt), (1600, 1690), (0, 3950), (24_000, 3900)),
  ]

  Dossier {
    true_clips,
    finds: [
      find("Glass trade bead", 750, :marsh_clay, (3000, 800)),
      find("Abbasid dirham", 810, :first_bank, (8500, 2400)),
      find("Gold kahavanu", 1000, :green_silt, (5400, 1700)),
      find("Qingbai box lid", 1090, :flood_gravel, (16_000, 1200)),
      find("Longquan jar", 1250, :lotus_peat, (19_000, 2030)),
      find("Yuan cash coin", 1310, :repair_clay, (13_500, 2850)),
      find("Ming wine cup", 1520, :gray_silt, (6600, 2550)),
      find("Musket ball", 1600, :brown_silt, (21_500, 3000)),
    ],
    accounts: [quick_repair(true_clips), never_burst(true_clips), early_ditch(true_clips)],
  }
}

fn quick_repair(clips: [Clip]) -> Account {
  Account {
    title: "Mended at once",
    argument: "No king would leave a breach open. It was plugged as soon as the flood had gone down.",
    clips: retimed(clips, [
      (710, 800), (820, 860), (870, 1080), (1100, 1110), (1110, 1130), (1170, 1290), (1130, 1160),
      (1170, 1400), (1400, 1480), (1570, 1590), (1600, 1690),
    ]),
  }
}

fn never_burst(clips: [Clip]) -> Account {
  Account {
    title: "It never burst",
    argument: "The bank was only heightened. The gravel came down a stream on the landward side.",
    clips: retimed(clips, [
      (710, 800), (820, 860), (870, 1080), none, (1110, 1150), (1160, 1290), (1310, 1340),
      (1350, 1560), (1440, 1560), (1570, 1590), (1600, 1690),
    ]),
  }
}

fn early_ditch(clips: [Clip]) -> Account {
  Account {
    title: "A long decline",
    argument: "The bank had worn low before the flood came, and farmers were ditching the bed long before the last silts.",
    clips: retimed(clips, [
      (710, 800), (820, 860), (870, 1080), (1100, 1110), (1110, 1150), (1160, 1290), (1310, 1340),
      (1380, 1500), (900, 1090), (1350, 1370), (1500, 1690),
    ]),
  }
}

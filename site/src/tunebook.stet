// The tune that goes with each dance. They're traditional, and a few have been given a new last
// bar, so that they can stop there.
import ./dances { Dance }
import ./tune { Tune }

pub fn tune_of(dance: Dance) -> Tune {
  match dance {
    :kesh => Tune {
      sharps: "F",
      melody: "G3 GAB|A3 ABd|edd gdd|edB dBA|GAG GAB|ABA ABd|edd gdd|BAF G3",
      roots: "GG DD CG GD GG DD CG DG",
    }
    :soldier => Tune {
      sharps: "FC",
      melody: "AFDF AFDF|A2d2 d2cB|AFDF AFDF|G2E2 E2FG|AFDF AFDF|A2d2 d2fg|afdf gece|d2f2 d4",
      roots: "DD DD DD AA DD DD DA DD",
    }
    :washerwoman => Tune {
      sharps: "F",
      melody: "BGG DGG|BGB dcB|cAA EAA|cAc edc|BGG DGG|BGB dcB|cBc Adc|BGG G3",
      roots: "GG GG AA DD GG GG CD GG",
    }
    :mcleod => Tune {
      sharps: "F",
      melody: "G2BG dGBG|B2BA BcBA|G2BG dGBG|A2AG AcBA|G2BG dGBG|B2BA B2d2|e2ef gedB|cABA G4",
      roots: "GG GG GG DD GG GG CC DG",
    }
    :ocean => Tune {
      sharps: "F",
      melody: "D2B BAG|BdB A2B|GED G2A|B2B AGE|D2B BAG|BdB A2B|GED G2A|BGF G3",
      roots: "GG GD CG GD GG GD CG DG",
    }
    :maggie => Tune {
      sharps: "FC",
      melody: "E2BE dEBE|E2BE AFDF|E2BE dEBE|BABc dAFD|E2BE dEBE|E2BE AFDF|E2BE dEBc|dAFD E2E2",
      roots: "EE ED EE GD EE ED EE DE",
    }
    :swallowtail => Tune {
      sharps: "FC",
      melody: "GEE BEE|GEG BAG|FDD ADD|dcd AGF|GEE BEE|GEG B2c|dcd AGF|GEE E3",
      roots: "EE EE DD DD EE EE DD EE",
    }
    :cooley => Tune {
      sharps: "FC",
      melody: "EBBA B2EB|B2AB dBAG|FDAD BDAD|FDFA dAFD|EBBA B2EB|B2AB defg|afec dBAF|DEFD E4",
      roots: "EE EE DD DD EE EE DD DE",
    }
    :morrison => Tune {
      sharps: "FC",
      melody: "E3 B3|EBE AFD|EDE B3|dcB AFD|E3 B3|EBE AFD|G3 FGA|dAF E3",
      roots: "EE ED EE GD EE ED GD DE",
    }
    :spear => Tune {
      sharps: "FC",
      melody: "FAA2 BAFA|dfed BddA|FAA2 BAFA|dfed B2AG|FAA2 BAFA|dfed Bdde|g2ge f2fe|dfec d2d2",
      roots: "DD DG DD GA DD DG GD AD",
    }
  }
}

// The sample volumes. Their names fit 8.3, and only `nested` needs folders.
import crc
import random
import ./operations { Operation }
import ./recipes { Recipe }

pub type Sample =
  | small       // a few short files
  | fragmented  // long files whose blocks alternate, around freed space
  | crowded     // a root folder with many entries
  | nested      // folders inside folders

// Files are measured in quarters of a block, so that they reach the same structures on any device.
// Each recipe allocates before and after it frees, and leaves some files alone as bystanders.
pub fn Sample.recipe(self, block_size: Size) -> Recipe {
  files = Files { unit: block_size.ceil_div(4) }
  match self {
    :small => Recipe {
      setup: [
        files.create("/BOOT.CFG", 2),
        files.create("/EMPTY", 0),
        files.create("/EVENTS.LOG", 9),
        files.create("/OLD.BIN", 6),
        files.create("/KEY.BIN", 5),
      ],
      changes: [
        files.create("/NEW.TXT", 6),
        files.write("/EVENTS.LOG", 1, 13),
        :remove("/OLD.BIN"),
        files.create("/LAST.BIN", 14),
      ],
    }
    :fragmented => Recipe {
      setup: fragmented_setup(files),
      changes: [files.write("/A.LOG", 2, 62), :remove("/B.LOG"), files.create("/IMAGE.BIN", 70)],
    }
    :crowded => Recipe {
      setup: List.filled_by(22, i => files.create("/S{i}.DAT", i % 3)) + [:remove("/S4.DAT")],
      changes: [
        files.create("/NEW.DAT", 3),
        files.write("/S17.DAT", 1, 5),
        :remove("/S1.DAT"),
        :remove("/S20.DAT"),
        files.create("/LAST.DAT", 10),
      ],
    }
    :nested => Recipe {
      setup: [
        :make_folder("/ETC"),
        :make_folder("/ETC/NET"),
        :make_folder("/LOG"),
        files.create("/ETC/NET/WIFI.CFG", 2),
        files.create("/ETC/ID", 1),
        files.create("/LOG/TODAY", 7),
        files.create("/LOG/OLD", 5),
      ],
      changes: [
        :make_folder("/ETC/KEYS"),
        files.write("/LOG/TODAY", 7, 4),
        :remove("/LOG/OLD"),
        files.create("/ETC/KEYS/ROOT.PEM", 10),
      ],
    }
  }
}

fn fragmented_setup(files: Files) -> List<Operation> {
  paths = ["/A.LOG", "/GAP.TMP", "/B.LOG", "/C.LOG"]
  var setup = paths.map(path => files.create(path, 1))
  for round in 0..7 {
    for path in paths { setup.push(files.write(path, 1 + 8 * round, 8)) }
  }

  setup + [:remove("/GAP.TMP")]
}

type Files { unit: Size }

fn Files.create(self, path: Str, size: Size) -> Operation {
  :create(path, noise("create {path}", size * @unit))
}

fn Files.write(self, path: Str, at: Size, size: Size) -> Operation {
  :write(path, at * @unit, noise("write {path} {at}", size * @unit))
}

// Every piece of every file is different, so that a block in the wrong place can't pass as right.
fn noise(label: Str, size: Size) -> List<u8> {
  var generator = random.new(crc.crc32(0, label))
  generator.bytes(size)
}

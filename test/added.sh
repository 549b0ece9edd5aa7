#!/bin/sh
# Uses the package from another program, which can't import its private modules as tests here can.
set -eu

package=$PWD
program=$(mktemp -d)
trap 'rm -rf "$program"' EXIT
cd "$program"
stet new user tool empty
cd user
stet add "$package" local/globe

cat > src/helper.stet <<'END'
import local/globe { CellReach, Direction, Reach, Regions, Site }

pub fn uncovered(regions: Regions<Text>, reach: any CellReach) -> F64 {
  regions.areas_within(reach).uncovered
}

pub fn pair() -> Regions<Text> {
  globe.divide([0.0, 90.0].map(east => {
    Site<Text> { label: "{east}", position: Direction.from_degrees(0.0, east) }
  }))
}

test "one helper takes either kind of reach" {
  one = Reach.from_radians(30.0.to_radians())
  each_own = pair().reaches([20.0.to_radians(), 40.0.to_radians()])
  expect uncovered(pair(), one).to_fixed(7) == "10.8827962"
  expect uncovered(pair(), each_own).to_fixed(7) == "10.7174621"
}
END

stet test src/helper.stet

# Each of README.md's examples prints what's shown after it.
block() {
  awk -v fence="\`\`\`$1" -v wanted="$2" '
    $0 == "```" { inside = 0 }
    inside { print }
    $0 == fence && ++seen == wanted { inside = 1 }' "$package/README.md"
}

for example in $(seq "$(grep -c '^```stet' "$package/README.md")"); do
  block stet "$example" > src/main.stet
  stet run src/main.stet > printed
  block text "$example" | diff - printed
done

# It can import every type and trait that a public call names, apart from the prelude's.
names=$(awk '/^pub fn/,/\{/' "$package/globe.stet" | grep -owE '[A-Z][A-Za-z0-9]*' |
  grep -vxE 'Copy|F64|Label|List|Owned|Size' | sort -u | paste -sd , - | sed 's/,/, /g')
echo "import local/globe { $names }" > src/names.stet
stet check src/names.stet

# It can give a trait of its own to these types, as it couldn't if they became aliases.
cat > src/traits.stet <<'END'
import local/globe { Areas, NoSites, WorstServed }

pub trait Mine {}

Areas is Mine
NoSites is Mine
WorstServed is Mine
END

stet check src/traits.stet

# It can't add a kind of reach of its own, which the package's proofs wouldn't cover.
cat > src/misuse.stet <<'END'
import local/globe { CellReach, Reach }

data Mine { reach: Reach }

Mine is CellReach {
  fn fits(self, _cells: Size) -> Bool { true }
  fn of_cell(self, _cell: Size) -> Reach { @reach }
}
END

stet check src/misuse.stet 2>&1 | grep 'error: unmet-trait'

// Saves that earlier versions of the game wrote, in hex. They all have to go on opening.
import codec
import server/scenarios { write_file }
import ./machine { saved_file }

// Makes one of them the simulated machine's saved progress.
pub fn install(save: Str) {
  write_file(saved_file, codec.from_hex(save) else panic("it isn't hex"))
}

// What the game saved before it had own nests, after the first win, Enter, and then `hslq`.
pub const before_own_nests =
  "82bf62d77801ad02f51faecb68c14bddc0ac84c14bddc00655c14bddc00655c14bddc06348c14bddc00655c14b"
    + "ddc0ac84c14bddc0ac84c14bddc0ac8468c1a81ac14bddc0ac84c1a81ac14bddc00655c1a81ac14bddc00655c1"
    + "a81ac14bddc06348c1a81ac14bddc00655c1a81ac14bddc0ac84c1a81ac14bddc0ac84c1a81ac14bddc0ac84e0"
    + "63c1a81ac14bddc03afec1a81ac13c39c03afec1a81ac14bddc00655e060e060e060e060e060e060e060e060e0"
    + "60e060e060"

// What the game saved before it could flip, with a copy of nest 7 open, after `lllllhslfuuq`.
pub const before_flips =
  "83aa0abf62d778a104df30684e5b77b1e94d41204c6976696e6720436f726b69c14bddc00655c14bddc00655c1"
    + "4bddc00655c14bddc00655c14bddc00655c14bddc03afec13c39c0ac84c14bddc00655c110cdc00655a3030c30"
    + "f38678d5c0e6320082df2775590000c0dc810282df2775590200c09e9d0282df2775590401814ca0781c82df27"
    + "75590000c0165982df2775590100c015a182df2775590200c0165982df2775590300c0165982df2775590400c0"
    + "67ca82df2775590500c0165982df2775590600c067ca82df2775590401c067ca82df2775590601c067ca82df27"
    + "75590402c067ca82df2775590602c067ca82df2775590403c0c97b82df2775590503c0c97b82df2775590603c0"
    + "c97b0dae02f51faecbe060e060e060e060e060e060e060e060e060e060e060e060e06069c14bddc00655c14bdd"
    + "c00655c14bddc00655c14bddc00655c14bddc00655c14bddc03afec13c39c0ac84c14bddc00655c110cdc00655"
    + "67c1a81ac14bddc00655c1a81ac14bddc00655c1a81ac14bddc00655c1a81ac14bddc00655c1a81ac14bddc006"
    + "55c1a81ac14bddc03afec1a81ac13c39c0ac84"

// What an earlier game saved when a signal cut short its flip of a won nest, whose par is now 18.
pub const with_wrong_par =
  "83aa0abf62d778a104df30684e5b77b1e94643656c6c617273c14bddc06348c14bddc00655c13c39c06348c14b"
    + "ddc00655c14bddc00655c13c39c06348c14bddc0ac84c14bddc00655c14bddc00655c14bddc06348c110cdc0ac"
    + "84c14bddc06348c13c39c03afec14bddc03afec14bddc03afec13c39c03afec14bddc0ac84c14bddc0ac84c110"
    + "cdc00655a5030c30f38678d5c0e6320082df2775590002c09e9d0282df2775590400c09e9d0282df2775590300"
    + "c0dc810282df2775590100c0dc810082df2775590301814ca0782482df2775590600c035f082df2775590500c0"
    + "165982df2775590400c0165982df2775590300c0165982df2775590200c0165982df2775590100c0165982df27"
    + "75590000c0165982df2775590501c0165982df2775590301c0165982df2775590201c0165982df2775590101c0"
    + "165982df2775590001c067ca82df2775590602c0165982df2775590502c0c97b82df2775590402c0c97b82df27"
    + "75590302c0165982df2775590102c035f082df2775590002c0c97b0dae02f51faecbe060e060e060e060e060e0"
    + "60e060e060e060e060e060e060e06073c14bddc06348c14bddc00655c13c39c06348c14bddc00655c14bddc006"
    + "55c13c39c06348c14bddc0ac84c14bddc00655c14bddc00655c14bddc06348c110cdc0ac84c14bddc06348c13c"
    + "39c03afec14bddc03afec14bddc03afec13c39c03afec14bddc0ac84c14bddc0ac84c110cdc0065573c1a81ac1"
    + "4bddc06348c1a81ac14bddc00655c1a81ac13c39c06348c1a81ac14bddc00655c1a81ac14bddc00655c1a81ac1"
    + "3c39c06348c1a81ac14bddc0ac84c1a81ac14bddc00655c1a81ac14bddc00655c1a81ac14bddc06348c1a81ac1"
    + "10cdc0ac84c1a81ac14bddc06348c1a81ac13c39c03afec1a81ac14bddc03afec1a81ac14bddc03afec1a81ac1"
    + "3c39c03afec1a81ac14bddc0ac84c1a81ac14bddc0ac84c1a81ac110cdc00655"

-- The patterns that a new database starts with. This is a migration, so don't edit it.
-- A plate is drawn as one half, with its centre joint along y = 0. Three strips make the ribs.
insert into pattern (name, parts) values
('violin', '{
  "top": {"thickness": 17, "count": 2, "outline": [
    {"x":0,"y":0}, {"x":0,"y":45}, {"x":14,"y":80}, {"x":40,"y":102}, {"x":75,"y":109},
    {"x":110,"y":104}, {"x":142,"y":97}, {"x":154,"y":70}, {"x":180,"y":61}, {"x":210,"y":62},
    {"x":226,"y":70}, {"x":236,"y":84}, {"x":262,"y":87}, {"x":295,"y":89}, {"x":328,"y":80},
    {"x":353,"y":58}, {"x":366,"y":28}, {"x":366,"y":0}]},
  "back": {"thickness": 17, "count": 2, "outline": [
    {"x":0,"y":0}, {"x":0,"y":45}, {"x":14,"y":80}, {"x":40,"y":102}, {"x":75,"y":109},
    {"x":110,"y":104}, {"x":142,"y":97}, {"x":154,"y":70}, {"x":180,"y":61}, {"x":210,"y":62},
    {"x":226,"y":70}, {"x":236,"y":84}, {"x":262,"y":87}, {"x":295,"y":89}, {"x":328,"y":80},
    {"x":353,"y":58}, {"x":366,"y":28}, {"x":366,"y":14}, {"x":382,"y":14}, {"x":382,"y":0}]},
  "sides": {"thickness": 2, "count": 3, "outline": [
    {"x":0,"y":0}, {"x":0,"y":36}, {"x":400,"y":36}, {"x":400,"y":0}]},
  "neck": {"thickness": 44, "count": 1, "outline": [
    {"x":0,"y":0}, {"x":0,"y":56}, {"x":42,"y":56}, {"x":62,"y":28}, {"x":130,"y":28},
    {"x":182,"y":56}, {"x":260,"y":56}, {"x":260,"y":0}]}}'),
('viola', '{
  "top": {"thickness": 20, "count": 2, "outline": [
    {"x":0,"y":0}, {"x":0,"y":52}, {"x":16,"y":92}, {"x":46,"y":118}, {"x":86,"y":126},
    {"x":127,"y":120}, {"x":164,"y":112}, {"x":178,"y":81}, {"x":208,"y":71}, {"x":242,"y":72},
    {"x":261,"y":81}, {"x":272,"y":97}, {"x":302,"y":101}, {"x":340,"y":103}, {"x":378,"y":92},
    {"x":407,"y":67}, {"x":422,"y":32}, {"x":422,"y":0}]},
  "back": {"thickness": 20, "count": 2, "outline": [
    {"x":0,"y":0}, {"x":0,"y":52}, {"x":16,"y":92}, {"x":46,"y":118}, {"x":86,"y":126},
    {"x":127,"y":120}, {"x":164,"y":112}, {"x":178,"y":81}, {"x":208,"y":71}, {"x":242,"y":72},
    {"x":261,"y":81}, {"x":272,"y":97}, {"x":302,"y":101}, {"x":340,"y":103}, {"x":378,"y":92},
    {"x":407,"y":67}, {"x":422,"y":32}, {"x":422,"y":16}, {"x":440,"y":16}, {"x":440,"y":0}]},
  "sides": {"thickness": 2, "count": 3, "outline": [
    {"x":0,"y":0}, {"x":0,"y":42}, {"x":460,"y":42}, {"x":460,"y":0}]},
  "neck": {"thickness": 52, "count": 1, "outline": [
    {"x":0,"y":0}, {"x":0,"y":64}, {"x":48,"y":64}, {"x":72,"y":32}, {"x":150,"y":32},
    {"x":210,"y":64}, {"x":300,"y":64}, {"x":300,"y":0}]}}'),
('cello', '{
  "top": {"thickness": 30, "count": 2, "outline": [
    {"x":0,"y":0}, {"x":0,"y":94}, {"x":29,"y":167}, {"x":84,"y":213}, {"x":158,"y":228},
    {"x":231,"y":218}, {"x":299,"y":203}, {"x":324,"y":146}, {"x":379,"y":128},
    {"x":442,"y":130}, {"x":475,"y":146}, {"x":497,"y":176}, {"x":551,"y":182},
    {"x":621,"y":186}, {"x":690,"y":167}, {"x":743,"y":121}, {"x":770,"y":59}, {"x":770,"y":0}]},
  "back": {"thickness": 30, "count": 2, "outline": [
    {"x":0,"y":0}, {"x":0,"y":94}, {"x":29,"y":167}, {"x":84,"y":213}, {"x":158,"y":228},
    {"x":231,"y":218}, {"x":299,"y":203}, {"x":324,"y":146}, {"x":379,"y":128},
    {"x":442,"y":130}, {"x":475,"y":146}, {"x":497,"y":176}, {"x":551,"y":182},
    {"x":621,"y":186}, {"x":690,"y":167}, {"x":743,"y":121}, {"x":770,"y":59}, {"x":770,"y":29},
    {"x":804,"y":29}, {"x":804,"y":0}]},
  "sides": {"thickness": 3, "count": 3, "outline": [
    {"x":0,"y":0}, {"x":0,"y":130}, {"x":830,"y":130}, {"x":830,"y":0}]},
  "neck": {"thickness": 72, "count": 1, "outline": [
    {"x":0,"y":0}, {"x":0,"y":165}, {"x":78,"y":165}, {"x":118,"y":82}, {"x":245,"y":82},
    {"x":343,"y":165}, {"x":490,"y":165}, {"x":490,"y":0}]}}')

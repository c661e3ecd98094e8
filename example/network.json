{
  "nodes": ["west", "east", "relay", "web1", "web2", "db1", "db2", "backup", "lab"],
  "servers": ["web1", "web2", "db1", "db2", "backup", "lab"],
  "links": [
    {"name": "web1-up", "between": ["web1", "west"]},
    {"name": "web2-up", "between": ["web2", "west"]},
    {"name": "db1-up", "between": ["db1", "east"]},
    {"name": "db2-up", "between": ["db2", "east"]},
    {"name": "backup-up", "between": ["backup", "east"]},
    {"name": "trunk", "between": ["west", "east"], "cost": 10},
    {"name": "west-relay", "between": ["west", "relay"], "cost": 20},
    {"name": "relay-east", "between": ["relay", "east"], "cost": 20}
  ],
  "routes": [
    {"at": "west", "to": "backup", "via": "west-relay"}
  ]
}

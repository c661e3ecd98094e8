# source destination via node
web1 db1 via relay
web1 web2 via relay
web1 db1 via db2

# source destination
web1 db1
web2 db2
web2 backup  # A static route keeps this one off the trunk.
db1 web1
web1 lab

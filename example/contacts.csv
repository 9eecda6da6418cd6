email,name,topic
ann@example.org,Ann,invoicing
bob@example.net,Bob,the API
cleo@example.org,Cléo,pricing
dev@example.net,Dev,exports

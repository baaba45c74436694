// Why a character of several bytes reads back as it is.
part of quoting

proof fn plain_bytes_read_back(text: [u8], bytes: [u8], more: [u8]) {
  require reads_as(text, bytes), not more.has('"'), not more.has('\\')
  claim reads_as(text + more, bytes + more)

  if more.size > 0 { plain_bytes_read_back(text, bytes, more[..more.size - 1]) }
}

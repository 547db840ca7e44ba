stet 55 sha384:26ddffcae810c9e652173bd82c143449b901fbec22662ef3d37be99e9c436ea6b13803723d2f2c6d0cbd96cded67af8a

// The state is kept beside the file that's named, which no narrower `may edit` line can express.
limits src/main.stet
  may edit anything
  only src/store may use io.Folder.save, io.Folder.create_new, io.Folder.swap, io.Folder.rename, file_details.with_parent, file_details.resolve_link
